#!/usr/bin/env python3
# Runs the built program on many rows, and checks that with --ignore-id-case, capitals in the
# outcomes' ids change nothing and take little time. One entity has some 90,000 spellings.
import os, pathlib, random, resource, shutil, subprocess

COUNT = 300_000
WINDOW = ["--horizon", "30d", "--observed-until", "2026-11-30", "--default-label", "0",
          "--final-label", "gone"]
rng = random.Random(1)


def draw():
    name = "busy.person" if rng.random() < 0.3 else f"customer{rng.randrange(COUNT // 10)}"
    return f"{name}@example.com", f"2026-{rng.randint(1, 12):02}-{rng.randint(1, 28):02}"


def respell(entity):
    return "".join(c.upper() if rng.random() < 0.5 else c for c in entity)


# Returns the counts and the files, and the processor time, which a busy machine barely alters.
def run(outcomes_file, options):
    shutil.rmtree("out", ignore_errors=True)
    command = [os.environ["PROGRAM"], "features.csv", outcomes_file, "--seed", "1", "--out", "out"]
    before = resource.getrusage(resource.RUSAGE_CHILDREN).ru_utime
    printed = subprocess.check_output(command + options, timeout=60)
    seconds = resource.getrusage(resource.RUSAGE_CHILDREN).ru_utime - before
    files = {path.name: path.read_bytes() for path in pathlib.Path("out").iterdir()}
    return (printed, files), seconds


with open("features.csv", "w") as file:
    file.write("entity,cutoff\n")
    file.writelines(",".join(draw()) + "\n" for _ in range(COUNT))
outcomes = [(*draw(), rng.choice(["yes", "yes", "Yes", "gone", ""])) for _ in range(COUNT)]
for name, spell in [("lower.csv", str), ("mixed.csv", respell)]:
    with open(name, "w") as file:
        file.write("entity,time,label\n")
        file.writelines(f"{spell(entity)},{time},{label}\n" for entity, time, label in outcomes)

for options in [[], WINDOW]:
    expected, plain = run("lower.csv", options)
    found, flagged = run("mixed.csv", options + ["--ignore-id-case"])
    assert found == expected, (found[0], expected[0])
    assert flagged < 2 * plain + 0.5, f"{flagged:.1f} s, up from {plain:.1f} s"
