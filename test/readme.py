#!/usr/bin/env python3
# Runs README.md's examples on the built program, and checks that each prints what's shown.
import os, pathlib, re, subprocess

readme = (pathlib.Path(__file__).parent.parent / "README.md").read_text(encoding="utf-8")
examples = re.findall(r"```sh\n(.*?)```\n```text\n(.*?)```", readme, re.DOTALL)
assert len(examples) == 2

os.mkdir("out")
os.symlink(os.environ["PROGRAM"], "out/label-escrow")
for commands, shown in examples:
    printed = subprocess.check_output(["sh", "-ec", commands], timeout=60, text=True)
    assert printed == shown, printed
