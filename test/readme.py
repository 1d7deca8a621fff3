#!/usr/bin/env python3
# Runs README.md's example on the built program, and checks that it prints what's shown.
import os, pathlib, re, subprocess

readme = (pathlib.Path(__file__).parent.parent / "README.md").read_text(encoding="utf-8")
commands, shown = re.search(r"```sh\n(.*?)```\n```text\n(.*?)```", readme, re.DOTALL).groups()

os.mkdir("out")
os.symlink(os.environ["PROGRAM"], "out/label-escrow")
printed = subprocess.check_output(["sh", "-ec", commands], timeout=60, text=True)
assert printed == shown, printed
