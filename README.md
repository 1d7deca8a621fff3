# Label Escrow Splitter

This command builds a training set and a test set for a prediction model, without leaking the future
into either. You give it two CSV files. The *features* say what you knew about each *entity*, such
as a customer, at a time called the *cutoff*. The *outcomes* say what happened to each entity, and
when.

Each feature row gets the label of its entity's first outcome strictly after the cutoff. All of an
entity's labeled rows go to the same set, so a model is never tested on a customer that it was
trained on. A row that can't be labeled is withheld, and reported with the reason.

## Run it
Build the program with `stet release -o out/label-escrow`, and then run this:

```sh
cat > features.csv <<END
entity,cutoff,spend
ann,2026-01-31,120
cy,2026-01-31,15
cy,2026-03-31,80
dee,2026-02-10,45
END
cat > outcomes.csv <<END
entity,time,label
ann,2026-02-15,renewed
cy,2026-02-20,renewed
cy,2026-04-20,churned
dee,2026-02-01,churned
END
out/label-escrow features.csv outcomes.csv --seed 1 --out dataset
cat dataset/train.csv
```
```text
read: 4
train: 2
test: 1
withheld: 1
  outcome_not_after_cutoff: 1
entity,cutoff,spend,label
cy,2026-01-31,15,renewed
cy,2026-03-31,80,churned
```

Both of `cy`'s rows went to the training set, each with the outcome that came next, however far
ahead that was. `ann` went to the test set. `dee` was withheld, because her only outcome was already
known at her cutoff. The same `--seed` always gives the same split.

## Prediction windows
Often the question is "will this customer cancel within 90 days?", and the outcomes list only the
cancellations. Then give each row a window, and a default label for when nothing happened in it:

```sh
cat > snapshots.csv <<END
entity,cutoff,spend
ann,2026-01-31,120
ann,2026-05-31,110
cy,2026-01-31,15
cy,2026-02-28,10
dee,2026-02-28,0
END
cat > cancellations.csv <<END
entity,time,label
cy,2026-05-20,1
dee,2026-02-01,1
END
out/label-escrow snapshots.csv cancellations.csv --seed 1 --out churn \
  --horizon 90d --observed-until 2026-06-30 --default-label 0 --final-label 1
cat churn/train.csv
```
```text
read: 5
train: 2
test: 1
withheld: 2
  already_ended: 1
  window_open: 1
defaulted: 2
outcomes: 2
  unmatched: 0
entity,cutoff,spend,label
cy,2026-01-31,15,0
cy,2026-02-28,10,1
```

`cy` cancelled more than 90 days after the first cutoff, but within 90 days of the second. `dee` had
already left, and `ann`'s second window runs past the end of June, so those two rows were withheld.

The first three of these options go together, and the fourth is optional.
- `--horizon` is a whole number from 1 to 99999, and then `d` or `h`. A row's window starts just
  after its cutoff, and includes its own end. From a date, `90d` is the next 90 dates in the run's
  zone. From a timestamp, a day is 24 hours. Hours are always elapsed hours.
- `--observed-until` says that the outcomes are complete up to and including that time, which is
  read as a cutoff is. A run is refused if it ends later than the moment of the run, by the
  computer's clock, so **today's date is refused.** The clock affects nothing else, and cutoffs and
  outcomes may be in the future.
- `--default-label` is written, exactly as given, if no outcome of the row's entity could be in its
  window, unless the row is withheld. The count `defaulted` is of those rows. Any other label is
  that of the window's first outcome.
- `--final-label` is a label that ends an entity's story. It keeps customers who have already left
  from being labeled as staying. Give it once for each ending, in any order, and repeats do no harm.
  Final labels that differ can still conflict as a row's next outcome.

A missing outcome looks just like nothing happening. So **the outcomes must reach back to the
earliest cutoff,** and for `--final-label`, to the endings before it. And **an id that's spelled
differently in the two files gets the default label.** The last two counts show that: `outcomes` is
how many were read, and `unmatched` is how many of those belong to an entity with no feature row.
Rows withheld as `wrong_cell_count`, `blank_entity` or `bad_cutoff` match nothing. An outcome's time
and label don't matter to that count, and each repeat is counted.

## What it writes
The `--out` folder has to be new or empty, and its parent has to exist. It gets all three of these
files, or none:
- `train.csv` and `test.csv` have the feature rows, unchanged and in order, with the label as a last
  column. About one entity in five goes to test, chosen by a hash of its id and the seed.
- `withheld.csv` has each other row's line number, id, cutoff and reason, and never a label.

| Reason (the first that applies) | Meaning |
|-|-|
| `wrong_cell_count` | The row is longer or shorter than the header. |
| `blank_entity` | The row has no entity. |
| `bad_cutoff` | The cutoff isn't a [time](#times). |
| `window_open` | Its window ends after `--observed-until`, even if an outcome has already come. |
| `already_ended` | The entity has a `--final-label` outcome that isn't surely after the cutoff. |
| `outcome_on_edge` | A dated outcome could be in its window, and no outcome is surely in it. |
| `no_outcome` | There's no window, and the entity has no outcome at all. |
| `outcome_not_after_cutoff` | There's no window, and no outcome is surely after the cutoff. |
| `conflicting_labels` | The outcomes that could be next, or tie for next, disagree. |
| `blank_label` | Its next outcome has a blank label. |

The last two don't apply to a row whose window surely has no outcome in it.

The program exits with 0 once the folder is saved, even if rows were withheld or the counts couldn't
be printed. It exits with 1 for an input that it can't use, 2 for a wrong command line, and 3 if it
couldn't save.

## What it reads
Both inputs are UTF-8 CSV with a header. If your columns have other names, give them with
`--entity-column`, `--cutoff-column`, `--time-column` and `--label-column`. If you repeat an option,
it keeps its last value, except that every `--final-label` counts.

### Ids and labels
Ids are compared exactly, apart from the whitespace around them. So `Ann` and `ann` are different
entities, and so are `7`, `007` and `7.0`.

With `--ignore-id-case`, ids that differ only in the case of **the letters A to Z** name the same
entity, and a row's outcomes are those under all its spellings. So `ZOë` matches `zoë`, but `ZOË`
doesn't. Labels and the columns' names keep their case, and each row keeps its own spelling in the
output. An entity goes to the set that its id, with A to Z in lower case, gets without the flag. So
**adding the flag can move ids that have capitals** to the other set.

An outcome's label loses the whitespace around it, both for comparing and for writing, and so does a
`--final-label`. Its case and any whitespace inside it still count.

### Times
A time is a date, or an RFC 3339 timestamp with an offset. Add `--assume-utc` to accept timestamps
with no offset, such as `2026-03-01 09:30:00`, as UTC.

As a cutoff, a date means the end of its day. A dated outcome could have come at any moment of its
day, so a row only gets a label that's right whichever moment that was.

A date is that day in the zone that `--date-zone` gives, which is an IANA name such as
`America/New_York` or `UTC`. **A run has one zone for all its dates,** so write any from another
zone as timestamps. The option never changes how a timestamp is read. Without it, dates are days in
UTC, and a run that has both dates and timestamps is refused unless it has `--assume-utc`.
`--observed-until` counts toward that mix.

## Limits
- Timed cutoffs with dated outcomes lose rows that have an outcome to `outcome_on_edge`, which skews
  the labels. That takes about 3% of the positives at `30d`, 15% at `7d` and all of them at `1d`.
  Dated cutoffs with a horizon in days avoid it.
- `--assume-utc` misreads local times that have no offset, even with `--date-zone`.
- A date that was exported as midnight is that instant, and not the end of its day.
- `--date-zone EST` has no daylight saving, unlike `America/New_York`.
- `NULL`, `NA` and `9999-12-31` are ordinary values, and don't mean that a value is missing.
- A file that's cut in its last cell, or has two stray quotes, is still valid CSV, and is accepted.
- The program works in memory. A run on 10 million rows and 5 million outcomes (700 MB) took about
  45 seconds and 3.5 GB, with or without a window.

Nothing can check that your features were really computed before their cutoffs, that you gave the
right zone, that the computer's clock is right, that the outcomes are complete, or that two
different ids aren't the same customer.

## What's proved
`stet prove` checks these for any two inputs and any options.

**The future doesn't leak.** Any label but the default is that of the row's own entity's first
outcome strictly after the cutoff. That's so whatever moment of its day each dated outcome came at,
and no outcome with another label could tie for first. Ids, labels and times are read from their own
columns as described above, and a date is only compared with a timestamp if you gave `--date-zone`
or `--assume-utc`.

**A window isn't judged early.** A row is only labeled if its whole window was observed and has
ended by the computer's clock, and its entity can't have had a final label by the cutoff. It gets
the default label, in place of an outcome's, just when no outcome could be in the window. Otherwise
its label's outcome is surely in the window. Whether a row is `window_open` never depends on the
outcomes.

**The sets don't overlap.** No entity is in both, and an entity's set depends only on its id and the
seed. With `--ignore-id-case`, that holds across all of its spellings.

**No row is lost or changed.** Each row goes to exactly one of the three files, in order, whatever
commas, quotes or line breaks it holds. A labeled row keeps its cells. A row is withheld just when a
reason in the table applies to it, and is reported with the first such reason and no label. The
defaulted rows and the unmatched outcomes are counted right.

**A run doesn't crash, or give up without cause.** Once its command line parses, it fails only if an
option won't do, a file can't be read, an input has broken CSV, a header that won't do or a bad
outcome, a mix of dates and timestamps has no zone, or the save fails. It exits with 0 just when the
folder is saved. It writes only that folder, sets no limit on its size, and never asks to replace
one that has files in it.

The proofs start at the parsed options and the text that was read, and stop at the lines that are
made for each file, before those reach the disk. They take Stet's libraries as given, with their
definitions of CSV, dates, zones, timestamps and whitespace. They don't say that a run finishes, or
that it has enough memory.

## What's only tested
`stet test --scripts` checks the rest on examples, generated inputs and simulated faults.
- Parsing the command line and reading the files as UTF-8 are only tested. That includes repeated
  options, reading a horizon, and which options ask for a window.
- Tests check that the lines reach their files, with up to 120 MB, and that the three files appear
  together despite a kill, a power cut, a failing disk or a second run.
- Line numbers, the spelling of the reasons, the printed counts, error messages and the exit code of
  each failure are only tested.
- Tests check that the hash is SipHash, that a fifth of the entities go to test, and that a seed
  keeps its split in later releases. With `--ignore-id-case`, they check that the case of the
  outcomes' ids changes no byte of the output.
- Stet's libraries are compared with another CSV reader, calendar and zone database, through a model
  in Python, on awkward cells and times in UTC and three zones. A run of 500,000 rows is checked row
  by row. The proofs take 9999-12-31 to last 24 hours, and a test checks that in every zone.
- Speed is tested with long labels, many outcomes for one entity, a window and `--ignore-id-case`.
