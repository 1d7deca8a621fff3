#!/usr/bin/env python3
# Runs the built program on many rows, and checks that with --ignore-id-case, capitals in the
# outcomes' ids change nothing and take little time. One entity has some 90,000 spellings.
import pathlib, random
from helpers import check_not_much_slower, timed_run, write_features, write_outcomes

COUNT = 300_000
WINDOW = ["--horizon", "30d", "--observed-until", "2026-11-30", "--default-label", "0",
          "--final-label", "gone"]
rng = random.Random(1)


def draw():
    name = "busy.person" if rng.random() < 0.3 else f"customer{rng.randrange(COUNT // 10)}"
    return f"{name}@example.com", f"2026-{rng.randint(1, 12):02}-{rng.randint(1, 28):02}"


def respell(entity):
    return "".join(c.upper() if rng.random() < 0.5 else c for c in entity)


# Returns the counts and the files, and the time that the run took.
def run(outcomes_path, options):
    printed, seconds = timed_run(options, outcomes_path)
    files = {path.name: path.read_bytes() for path in pathlib.Path("out").iterdir()}
    return (printed, files), seconds


write_features(draw() for _ in range(COUNT))
outcomes = [(*draw(), rng.choice(["yes", "yes", "Yes", "gone", ""])) for _ in range(COUNT)]
write_outcomes(outcomes, "lower.csv")
write_outcomes(((respell(entity), time, label) for entity, time, label in outcomes), "mixed.csv")

for options in [[], WINDOW]:
    expected, plain = run("lower.csv", options)
    found, flagged = run("mixed.csv", options + ["--ignore-id-case"])
    assert found == expected, (found[0], expected[0])
    check_not_much_slower(flagged, plain, options)
