#!/usr/bin/env python3
# Runs the built program with and without a window, on one entity with many rows and outcomes. A
# scan of its outcomes for each row would hang, and so would comparing their labels. Then it does
# the same on many entities, where a scan of the rows for each outcome would hang.
import datetime, os, resource, shutil, subprocess

COUNT = 200_000
FINAL = "x" * 100_000 + "gone"
WINDOW = ["--horizon", "30d", "--observed-until", "2026-12-31", "--default-label", "0",
          "--final-label", FINAL]


# Returns what the run printed, and its processor time, which a busy machine barely alters.
def run(options):
    shutil.rmtree("out", ignore_errors=True)
    command = [os.environ["PROGRAM"], "features.csv", "outcomes.csv", "--seed", "1", "--out", "out",
               "--assume-utc", "--date-zone", "America/New_York", *options]
    before = resource.getrusage(resource.RUSAGE_CHILDREN).ru_utime
    printed = subprocess.check_output(command, timeout=60, text=True)
    return printed, resource.getrusage(resource.RUSAGE_CHILDREN).ru_utime - before


def check_files(rows, outcomes, expected, unmatched):
    with open("features.csv", "w") as file:
        file.write("entity,cutoff\n")
        file.writelines(f"{row}\n" for row in rows)
    with open("outcomes.csv", "w") as file:
        file.write("entity,time,label\n")
        file.writelines(f"{outcome}\n" for outcome in outcomes)
    (_, plain), (printed, windowed) = run([]), run(WINDOW)
    matching = f"outcomes: {len(outcomes)}\n  unmatched: {unmatched}\n"
    assert printed == f"read: {COUNT}\n{expected}{matching}", printed
    assert windowed < 2 * plain + 0.5, f"{expected}: {windowed:.1f} s, up from {plain:.1f} s"


def check(cutoff, outcomes, expected):
    lines = [f"cy,{time},{label}" for time, label in outcomes]
    check_files([f"cy,{cutoff}"] * COUNT, lines, expected, unmatched=0)


def labeled(defaulted):
    return f"train: {COUNT}\ntest: 0\nwithheld: 0\ndefaulted: {defaulted}\n"


def withheld(reason):
    return f"train: 0\ntest: 0\nwithheld: {COUNT}\n  {reason}: {COUNT}\ndefaulted: 0\n"


# These all come on the morning of March 1 in New York.
start = datetime.datetime(2026, 3, 1, 6)
crowd = [((start + datetime.timedelta(milliseconds=n)).isoformat(), "1") for n in range(COUNT)]

check("2026-02-15", crowd, labeled(defaulted=0))
check("2026-01-01", crowd, labeled(defaulted=COUNT))
check("2026-03-01", crowd + [("2026-03-01", FINAL[:-1] + "!")], labeled(defaulted=COUNT))
check("2026-03-01", crowd + [("2026-01-01", FINAL)], withheld("already_ended"))
check("2026-03-01T20:00:00Z", crowd + [("2026-03-01", "1")], withheld("outcome_on_edge"))
check("2026-01-30T05:30:00Z", crowd + [("2026-03-01", "1")] * COUNT, withheld("outcome_on_edge"))

# Every other outcome's id was exported as a float.
check_files([f"{n},2026-12-15" for n in range(COUNT)],
            [f"{float(n) if n % 2 else n},2026-12-20,1" for n in range(COUNT)],
            withheld("window_open"), unmatched=COUNT // 2)
