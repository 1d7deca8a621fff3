#!/usr/bin/env python3
# Runs the built program on many rows that share a long label.
import os, resource, shutil, subprocess


# Returns what the run printed, and its processor time, which a busy machine barely alters.
def run(cutoff, count, outcomes):
    with open("features.csv", "w") as file:
        file.write("entity,cutoff\n" + f"cy,{cutoff}\n" * count)
    with open("outcomes.csv", "w") as file:
        file.write("entity,time,label\n")
        file.writelines(f"cy,{time},{label}\n" for time, label in outcomes)
    shutil.rmtree("out", ignore_errors=True)
    command = [os.environ["PROGRAM"], "features.csv", "outcomes.csv", "--assume-utc",
               "--seed", "1", "--out", "out"]
    before = resource.getrusage(resource.RUSAGE_CHILDREN).ru_utime
    printed = subprocess.check_output(command, timeout=60, text=True)
    return printed, resource.getrusage(resource.RUSAGE_CHILDREN).ru_utime - before


def check_padding_is_free(reason, cutoff, outcomes, padding):
    expected = f"read: 200000\ntrain: 0\ntest: 0\nwithheld: 200000\n  {reason}: 200000\n"
    printed, short = run(cutoff, 200_000, outcomes)
    assert printed == expected, printed
    printed, long = run(cutoff, 200_000, [(time, padding + label) for time, label in outcomes])
    assert printed == expected, printed
    assert long < 2 * short + 0.5, f"{reason}, {outcomes}: {long:.1f} s, up from {short:.1f} s"


check_padding_is_free("blank_label", "2026-01-01", [("2026-03-01", "")], " " * 100_000)

# However a label comes to be withheld, its length isn't paid for again by each row. Padding gives
# labels a long start in common, so comparing them is as slow as scanning one. Whitespace is trimmed
# once, when it's read, and any other padding stays in the label.
DAY, NOON, LATER = "2026-03-01", "2026-03-01T12:00:00Z", "2026-09-01"
for cutoff, first, second in [("2026-01-01", DAY, DAY), ("2026-01-01", NOON, NOON),
                              ("2026-01-01", DAY, NOON), (NOON, DAY, LATER)]:
    for reason, a, b in [("blank_label", "", ""), ("conflicting_labels", "a", "b")]:
        check_padding_is_free(reason, cutoff, [(first, a), (second, b)], " \u00a0" * 300_000)
    rivals = [(first, "a"), (second, "b")]
    check_padding_is_free("conflicting_labels", cutoff, rivals, "x" * 900_000)

# No size is too large to save. This is 120 MB, all in one file.
printed, _ = run("2026-01-01", 2000, [("2026-03-01", "x" * 60_000)])
assert printed == "read: 2000\ntrain: 2000\ntest: 0\nwithheld: 0\n", printed
with open("out/train.csv") as file:
    assert next(file) == "entity,cutoff,label\n"
    assert [line == f"cy,2026-01-01,{'x' * 60_000}\n" for line in file] == [True] * 2000
