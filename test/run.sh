#!/bin/sh
# Tests the output and exit codes of the built program, $PROGRAM. It runs in an empty folder.
set -eu

# Runs a command, saves what it prints in the files out and err, and checks its exit code.
expect_exit() {
  expected_code=$1
  shift
  code=0
  "$@" > out 2> err || code=$?
  if [ "$code" != "$expected_code" ]; then
    echo "$*: expected exit code $expected_code, but got $code: $(cat err)"
    exit 1
  fi
}

expect_text() {
  grep -qF -- "$2" "$1" || { echo "expected '$2' in $1, but got: $(cat "$1")"; exit 1; }
}

printf 'entity,cutoff\nann,2026-01-31\ncy,2026-01-31\ncy,2026-02-20\n' > features.csv
printf 'entity,time,label\nann,2026-02-15,1\ncy,2026-02-20,0\n' > outcomes.csv

expect_exit 0 "$PROGRAM" features.csv outcomes.csv --seed 1 --out first
printf 'entity,cutoff,label\ncy,2026-01-31,0\n' | diff - first/train.csv
printf 'entity,cutoff,label\nann,2026-01-31,1\n' | diff - first/test.csv
expect_text first/withheld.csv '4,cy,2026-02-20,outcome_not_after_cutoff'

# A rerun agrees, here with its features from a pipe and its output in an empty folder.
mkdir second
cat features.csv | expect_exit 0 "$PROGRAM" /dev/stdin outcomes.csv --seed 1 --out second/
diff -r first second

expect_exit 3 "$PROGRAM" features.csv outcomes.csv --seed 2 --out first
diff -r first second

expect_exit 1 "$PROGRAM" missing outcomes.csv --seed 1 --out third
expect_text err 'no such file or folder'

# A default label keeps its bytes, even those of U+10FEFF, which is how an argument's 0xFF is
# escaped. One that isn't UTF-8 can't be written.
window='--horizon 1d --observed-until 2026-02-01 --default-label'
label=$(printf '\364\217\273\277')
expect_exit 0 "$PROGRAM" features.csv outcomes.csv --seed 1 --out exact $window "$label"
printf 'entity,cutoff,label\ncy,2026-01-31,%s\n' "$label" | diff - exact/train.csv
expect_exit 2 "$PROGRAM" features.csv outcomes.csv --seed 1 --out third $window "$(printf '\377')"
expect_text err "--default-label isn't UTF-8"
expect_exit 2 "$PROGRAM" features.csv outcomes.csv --seed 1 --out third $window 0 \
  --final-label "$(printf '\377')" --final-label gone
expect_text err "--final-label isn't UTF-8"

expect_exit 0 "$PROGRAM" --help
expect_text out usage
expect_text out --ignore-id-case

# The folder is what a run is for, so losing the printed counts doesn't make it a failure.
expect_saved_without_counts() {
  code=0
  "$PROGRAM" features.csv outcomes.csv --seed 1 --out "$1" 2> err || code=$?
  [ "$code" = 0 ] || { echo "$1: expected exit code 0, but got $code: $(cat err)" >&2; exit 1; }
  diff -r first "$1" >&2
  expect_text err "saved $1, but couldn't print the counts" >&2
}

expect_saved_without_counts full_disk > /dev/full
expect_saved_without_counts no_output >&-

mkfifo pipe
: < pipe &
{ wait; expect_saved_without_counts closed_pipe; } > pipe
