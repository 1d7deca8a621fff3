#!/usr/bin/env python3
# Runs the built program on many rows that share a long label.
import os, resource, subprocess, tempfile


# Returns what the run printed, and the processor time that it took, which a busy machine barely alters.
def run(cutoff, count, outcomes):
    with open("features.csv", "w") as file:
        file.write("entity,cutoff\n" + f"cy,{cutoff}\n" * count)
    with open("outcomes.csv", "w") as file:
        file.write("entity,time,label\n")
        file.writelines(f"cy,{time},{label}\n" for time, label in outcomes)
    with tempfile.TemporaryDirectory(dir=".") as out:
        command = [os.environ["PROGRAM"], "features.csv", "outcomes.csv", "--assume-utc",
                   "--seed", "1", "--out", out]
        before = resource.getrusage(resource.RUSAGE_CHILDREN).ru_utime
        printed = subprocess.check_output(command, timeout=60, text=True)
        return printed, resource.getrusage(resource.RUSAGE_CHILDREN).ru_utime - before


def check_padding_is_free(reason, cutoff, outcomes, padding):
    expected = f"read: 200000\ntrain: 0\ntest: 0\nwithheld: 200000\n  {reason}: 200000\n"
    printed, short = run(cutoff, 200_000, outcomes)
    assert printed == expected, printed
    printed, long = run(cutoff, 200_000, [(time, padding + label) for time, label in outcomes])
    assert printed == expected, printed
    assert long < 2 * short + 0.5, f"{reason} for {outcomes}: {long:.1f} s, but {short:.1f} s unpadded"


check_padding_is_free("blank_label", "2026-01-01", [("2026-03-01", "")], " " * 100_000)

# However a label comes to be withheld, its length isn't paid for again by each row. Padding gives
# labels a long start in common, so comparing them is as slow as scanning one.
DAY, NOON, LATER = "2026-03-01", "2026-03-01T12:00:00Z", "2026-09-01"
for cutoff, first, second in [("2026-01-01", DAY, DAY), ("2026-01-01", NOON, NOON),
                              ("2026-01-01", DAY, NOON), (NOON, DAY, LATER)]:
    for reason, a, b in [("blank_label", "", ""), ("conflicting_labels", "a", "b")]:
        check_padding_is_free(reason, cutoff, [(first, a), (second, b)], " \u00a0" * 300_000)
