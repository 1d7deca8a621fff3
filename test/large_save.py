#!/usr/bin/env python3
# Checks that no size is too large to save. The built program writes 120 MB, all in one file.
from helpers import timed_run, write_features, write_outcomes

COUNT = 2000
LABEL = "x" * 60_000

write_features([("cy", "2026-01-01")] * COUNT)
write_outcomes([("cy", "2026-03-01", LABEL)])
printed, _ = timed_run(["--assume-utc"])
assert printed == f"read: {COUNT}\ntrain: {COUNT}\ntest: 0\nwithheld: 0\n", printed
with open("out/train.csv") as file:
    assert next(file) == "entity,cutoff,label\n"
    assert [line == f"cy,2026-01-01,{LABEL}\n" for line in file] == [True] * COUNT
