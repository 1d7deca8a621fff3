#!/usr/bin/env python3
# Runs the built program with and without a window, on one entity with many rows and outcomes. A
# scan of its outcomes for each row would hang, and so would comparing their labels. Then it does
# the same on many entities, where a scan of the rows for each outcome would hang.
import datetime
from helpers import check_not_much_slower, timed_run, write_features, write_outcomes

COUNT = 200_000
FINAL = "x" * 100_000 + "gone"
ZONE = ["--assume-utc", "--date-zone", "America/New_York"]
WINDOW = ["--horizon", "30d", "--observed-until", "2026-12-31", "--default-label", "0",
          "--final-label", FINAL]


def check_files(rows, outcomes, expected, unmatched):
    write_features(rows)
    write_outcomes(outcomes)
    (_, plain), (printed, windowed) = timed_run(ZONE), timed_run(ZONE + WINDOW)
    matching = f"outcomes: {len(outcomes)}\n  unmatched: {unmatched}\n"
    assert printed == f"read: {COUNT}\n{expected}{matching}", printed
    check_not_much_slower(windowed, plain, expected)


def check(cutoff, outcomes, expected):
    own = [("cy", time, label) for time, label in outcomes]
    check_files([("cy", cutoff)] * COUNT, own, expected, unmatched=0)


def labeled(defaulted):
    return f"train: {COUNT}\ntest: 0\nwithheld: 0\ndefaulted: {defaulted}\n"


def withheld(reason):
    return f"train: 0\ntest: 0\nwithheld: {COUNT}\n  {reason}: {COUNT}\ndefaulted: 0\n"


# These all come on the morning of March 1 in New York.
start = datetime.datetime(2026, 3, 1, 6)
crowd = [((start + datetime.timedelta(milliseconds=n)).isoformat(), "1") for n in range(COUNT)]

check("2026-02-15", crowd, labeled(defaulted=0))
check("2026-01-01", crowd, labeled(defaulted=COUNT))
check("2026-03-01", crowd + [("2026-03-01", FINAL[:-1] + "!")], labeled(defaulted=COUNT))
check("2026-03-01", crowd + [("2026-01-01", FINAL)], withheld("already_ended"))
check("2026-03-01T20:00:00Z", crowd + [("2026-03-01", "1")], withheld("outcome_on_edge"))
check("2026-01-30T05:30:00Z", crowd + [("2026-03-01", "1")] * COUNT, withheld("outcome_on_edge"))

# Every other outcome's id was exported as a float.
check_files([(str(n), "2026-12-15") for n in range(COUNT)],
            [(str(float(n) if n % 2 else n), "2026-12-20", "1") for n in range(COUNT)],
            withheld("window_open"), unmatched=COUNT // 2)
