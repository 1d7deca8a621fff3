#!/usr/bin/env python3
# Runs the built program on many rows that share a long label.
from helpers import check_not_much_slower, timed_run, write_features, write_outcomes

COUNT = 200_000


def check_padding_is_free(reason, cutoff, outcomes, padding):
    def seconds_with(prefix):
        write_outcomes(("cy", time, prefix + label) for time, label in outcomes)
        printed, seconds = timed_run(["--assume-utc"])
        expected = f"read: {COUNT}\ntrain: 0\ntest: 0\nwithheld: {COUNT}\n  {reason}: {COUNT}\n"
        assert printed == expected, printed
        return seconds

    write_features([("cy", cutoff)] * COUNT)
    short, long = seconds_with(""), seconds_with(padding)
    check_not_much_slower(long, short, f"{reason}, {outcomes}")


check_padding_is_free("blank_label", "2026-01-01", [("2026-03-01", "")], " " * 100_000)

# However a label comes to be withheld, its length isn't paid for again by each row. Padding gives
# labels a long start in common, so comparing them is as slow as scanning one. Whitespace is trimmed
# once, when it's read, and any other padding stays in the label.
DAY, NOON, LATER = "2026-03-01", "2026-03-01T12:00:00Z", "2026-09-01"
for cutoff, first, second in [("2026-01-01", DAY, DAY), ("2026-01-01", NOON, NOON),
                              ("2026-01-01", DAY, NOON), (NOON, DAY, LATER)]:
    for reason, a, b in [("blank_label", "", ""), ("conflicting_labels", "a", "b")]:
        check_padding_is_free(reason, cutoff, [(first, a), (second, b)], " \u00a0" * 300_000)
    rivals = [(first, "a"), (second, "b")]
    check_padding_is_free("conflicting_labels", cutoff, rivals, "x" * 900_000)
