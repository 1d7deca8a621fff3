# What the scripts that time the built program share. With no #! line, this isn't run as a test.
import os, resource, shutil, subprocess


def write_lines(path, header, lines):
    with open(path, "w") as file:
        file.write(f"{header}\n")
        file.writelines(f"{line}\n" for line in lines)


# Each row is an id and a cutoff.
def write_features(rows):
    write_lines("features.csv", "entity,cutoff", map(",".join, rows))


# Each outcome is an id, a time and a label.
def write_outcomes(outcomes, path="outcomes.csv"):
    write_lines(path, "entity,time,label", map(",".join, outcomes))


# Saves to the folder out. Returns what the run printed, and its processor time, which a busy
# machine barely alters.
def timed_run(options, outcomes_path="outcomes.csv"):
    shutil.rmtree("out", ignore_errors=True)
    command = [os.environ["PROGRAM"], "features.csv", outcomes_path, "--seed", "1", "--out", "out"]
    before = resource.getrusage(resource.RUSAGE_CHILDREN).ru_utime
    printed = subprocess.check_output(command + options, timeout=60, text=True)
    return printed, resource.getrusage(resource.RUSAGE_CHILDREN).ru_utime - before


def check_not_much_slower(seconds, baseline, case):
    assert seconds < 2 * baseline + 0.5, f"{case}: {seconds:.1f} s, up from {baseline:.1f} s"
