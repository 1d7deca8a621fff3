# Label Escrow Splitter

Joins feature rows to outcome labels without leaking the future, and splits them so that no entity
is in both the training set and the test set. Each row gets the label of its entity's first outcome
strictly after the row's cutoff, or with a [prediction window](#prediction-windows), a default label
if nothing happened in it. Any other row is withheld, and reported with the reason.

## Run it
Build it with `stet release -o out/label-escrow`, and then:

```sh
cat > features.csv <<END
entity,cutoff,spend
ann,2026-01-31,120
cy,2026-01-31,15
cy,2026-03-31,80
dee,2026-02-10,45
END
cat > outcomes.csv <<END
entity,time,label
ann,2026-02-15,renewed
cy,2026-02-20,renewed
cy,2026-04-20T09:30:00+02:00,churned
dee,2026-02-01,churned
END
out/label-escrow features.csv outcomes.csv --seed 1 --out dataset --date-zone Europe/Berlin
```
```text
read: 4
train: 2
test: 1
withheld: 1
  outcome_not_after_cutoff: 1
```

The folder `dataset` has to be new or empty, and its parent has to exist. It gets all three of
these files, or none:
- `train.csv` and `test.csv` have the feature rows, with the label as a last column. About one
  entity in five goes to test, chosen by a hash of its id and the seed.
- `withheld.csv` has each other row's line number, entity, cutoff and reason.

| Reason (the first that applies) | Meaning |
|-|-|
| `wrong_cell_count` | The row is longer or shorter than the header. |
| `blank_entity` | The row has no entity. |
| `bad_cutoff` | The cutoff isn't a time, as described below. |
| `window_open` | Its window ends after `--observed-until`, even if an outcome has already come. |
| `already_ended` | The entity has a `--final-label` outcome that isn't surely after the cutoff. |
| `outcome_on_edge` | A dated outcome could be in its window, and no outcome is surely in it. |
| `no_outcome` | There's no window, and the entity has no outcome at all. |
| `outcome_not_after_cutoff` | There's no window, and no outcome is surely after the cutoff. |
| `conflicting_labels` | The outcomes that could be next, or tie for next, disagree. |
| `blank_label` | Its next outcome has a blank label. |

Both inputs are UTF-8 CSV with a header. If your columns have other names, give them with
`--entity-column`, `--cutoff-column`, `--time-column` and `--label-column`. If you repeat an option,
it keeps its last value, except that every `--final-label` counts.

Ids are compared exactly, apart from the whitespace around them. With `--ignore-id-case`, ids that
differ only in the case of **the letters A to Z** name the same entity, and a row's outcomes are
those under all its spellings. So `ZOë` matches `zoë`, but `ZOË` doesn't. Labels, `--final-label`
and the columns' names keep their case. Each row keeps its own spelling in the output. An entity
goes to the set that its id, with A to Z in lower case, gets without the flag. So **adding the flag
can move ids that have capitals** to the other set.

An outcome's label loses the whitespace around it, both for comparing and for writing. Its case and
any whitespace inside it still count.

A time is a date, or an RFC 3339 timestamp with an offset. Add `--assume-utc` to accept ones with no
offset, such as `2026-03-01 09:30:00`, as UTC.

A date is that day in the zone that `--date-zone` gives, which is an IANA name such as
`America/New_York` or `UTC`. **A run has one zone for all its dates,** in both files, so write any
from another zone as timestamps. The option never changes how a timestamp is read. Without it, dates
are days in UTC, and a run that has both dates and timestamps is refused unless it has
`--assume-utc`.

As a cutoff, a date means the end of its day. A dated outcome could have come at any moment of its
day, so a row only gets a label that's right whichever moment that was.

It exits with 0 once the folder is saved, even if rows were withheld or the counts couldn't be
printed. It exits with 1 for an input that it can't use, 2 for a wrong command line, and 3 if it
couldn't save. It works in memory: 10 million rows and 5 million outcomes (760 MB) took 39 seconds
and 3.3 GB. A window adds about a sixth to the time, and `--ignore-id-case` up to as much.

## Prediction windows
To ask "will this customer cancel within 90 days?" of outcomes that list only cancellations:

```sh
cat > snapshots.csv <<END
entity,cutoff,spend
ann,2026-01-31,120
ann,2026-05-31,110
cy,2026-01-31,15
cy,2026-02-28,10
dee,2026-02-28,0
END
cat > cancellations.csv <<END
entity,time,label
cy,2026-05-20,1
dee,2026-02-01,1
END
out/label-escrow snapshots.csv cancellations.csv --seed 1 --out churn \
  --horizon 90d --observed-until 2026-06-30 --default-label 0 --final-label 1
cat churn/train.csv
```
```text
read: 5
train: 2
test: 1
withheld: 2
  already_ended: 1
  window_open: 1
defaulted: 2
outcomes: 2
  unmatched: 0
entity,cutoff,spend,label
cy,2026-01-31,15,0
cy,2026-02-28,10,1
```

The first three of these options go together, and the fourth is optional.
- `--horizon` is a whole number from 1 to 99999, and then `d` or `h`. A row's window starts just
  after its cutoff, and includes its own end. From a date, `90d` is the next 90 dates in the run's
  zone. From a timestamp, a day is 24 hours. Hours are always elapsed hours.
- `--observed-until` says that the outcomes are complete up to and including that time. It's read
  as a cutoff is, and counts toward a mix of dates and timestamps. A run is refused if it ends later
  than the moment of the run, by the computer's clock, so **today's date is refused.** The clock
  affects nothing else, and cutoffs and outcomes may be in the future.
- `--default-label` is written, exactly as given, if no outcome of the row's entity could be in its
  window, unless the row is withheld as `already_ended` or for a reason above that. The count
  `defaulted` is of those rows. Any other label is that of the window's first outcome.
- `--final-label` is a label that ends an entity's story. It keeps customers who have already left
  from being labeled as staying. It loses the whitespace around it, as an outcome's label does. Give
  it once for each ending, in any order, and repeats do no harm. Final labels that differ can still
  conflict as a row's next outcome.

A missing outcome looks just like nothing happening. So **the outcomes must reach back to the
earliest cutoff,** and for `--final-label`, to the endings before it. And **an id that's spelled
differently in the two files gets the default label,** unless `--ignore-id-case` matches them. The
last two counts show that: `outcomes` is how many were read, and `unmatched` is how many of those
belong to an entity with no feature row. Rows withheld as `wrong_cell_count`, `blank_entity` or
`bad_cutoff` match nothing. An outcome's time and label don't matter, and repeats each count.

## What's proved
These rules hold of every successful run, for any two inputs and any options. src/rules.stet states
them on the files' cells. A cutoff that's a date counts as the end of its day. With
`--ignore-id-case`, an entity is all the ids that differ only in the case of A to Z.
- No entity is in both `train.csv` and `test.csv`.
- Which of the two a row goes to depends only on the seed and its id. With `--ignore-id-case`, it's
  the set of that id with A to Z in lower case.
- Each row of those two has a feature row's cells, unchanged, and then a label.
- Unless the row is defaulted, its label is that of its entity's first outcome strictly after the
  cutoff. That's so whatever moment of its day each dated outcome came at, and no outcome with
  another label could tie for first.
- With a window, a row is only labeled if its whole window was observed, and no outcome of its
  entity with any final label could have come by the cutoff. It gets the default label if none of
  the entity's outcomes could be in the window. Otherwise its label's outcome is surely in it.
- The three files together have as many rows as the features.

These are proved of each step of a run, and so is that each hands its result to the next:
- **Reading.** An input's text is refused just when it has broken CSV, a header that won't do or a
  bad outcome. Otherwise no row is lost, and each value comes from its own row and named column.
  An id, a time, a column's name, an outcome's label or a final label loses the whitespace around
  it, and nothing else.
- **Times.** A date runs from its first moment in the run's zone until the next date's, and one that
  the zone skipped is a bad time. A timestamp is the instant that it names, to the nanosecond,
  whatever the zone. Dates are only joined with timestamps if the run has `--date-zone` or
  `--assume-utc`. A window ends as described above, and is open if it runs past 9999-12-31. No row
  is labeled from a window that hasn't ended yet, by the computer's clock.
- **Joining.** Each row goes to exactly one file, and each file keeps the rows' order. A row is
  withheld just when a reason in the table above is true of it, and it gets the first such reason.
  `conflicting_labels` and `blank_label` don't apply if the row's window is surely empty of
  outcomes. Whether a row is `window_open` never depends on the outcomes. The defaulted rows and
  the unmatched outcomes are counted right.
- **Writing.** Each file gets all of its own rows and no others, whatever commas, quotes or line
  breaks they hold. `withheld.csv` gets only each row's line number, entity, cutoff and reason, and
  never its label. A run writes only the `--out` folder, never asks to replace one that has files in
  it, and sets no limit on its size.
- **Ending.** No input makes a run panic. Once its options parse, it exits with 0 just when the
  folder is saved, and it fails only if:
  - its zone is unknown, a window's option is missing or wrong, or `--observed-until` ends in the
    future
  - an input can't be read, or is refused
  - it mixes dates and timestamps without `--date-zone` or `--assume-utc`
  - the save fails

The proofs start at the parsed options and the text that was read, and stop at the lines that are
made for each file, before those reach the disk. They take Stet's libraries as given, with their
definitions of CSV, dates, zones, timestamps and whitespace. They don't say that a run finishes, or
that it has enough memory.

## What's only tested
- Parsing the command line, and reading the inputs from the disk as UTF-8. That includes repeated
  options, reading a horizon, which options ask for a window, and whether `--observed-until` counts
  as a date in a mix.
- That those lines, and nothing else, reach their files, which is tried with up to 120 MB.
- That no zone changes its clocks on 9999-12-31, which is taken to last 24 hours.
- How long a run takes, with long labels, many outcomes for one entity, a window or
  `--ignore-id-case`.
- That with that flag, two runs whose outcomes differ only in their ids' case give the same bytes.
- That the three files appear together, despite a kill, a power cut, a failing disk or a second run.
- Line numbers, the spelling of the reasons, the printed counts, error messages, and which exit code
  a failure gets.
- That the hash is SipHash, that a fifth of the entities go to test, and that a seed keeps its split
  in later releases.
- That another CSV reader, calendar and zone database agree with Stet's. Runs on awkward cells and
  times, in UTC and three zones, with and without a window or `--ignore-id-case`, are compared with
  a model in Python, and one of 500,000 rows is checked row by row.

Nothing can check that your features were really computed before their cutoffs, that you gave
the right zone, that the computer's clock is right, that the outcomes are complete, or that two
different ids aren't the same customer.
