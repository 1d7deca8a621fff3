# Label Escrow Splitter

Joins feature rows to outcome labels without leaking the future, and splits them so that no entity
is in both the training set and the test set. Each row gets the label of its entity's first outcome
strictly after the row's cutoff. Any other row is withheld, and reported with the reason.

## Run it
Build it with `stet release -o out/label-escrow`, and then:

```sh
cat > features.csv <<END
entity,cutoff,spend
ann,2026-01-31,120
cy,2026-01-31,15
cy,2026-03-31,80
dee,2026-02-10,45
END
cat > outcomes.csv <<END
entity,time,label
ann,2026-02-15,renewed
cy,2026-02-20,renewed
cy,2026-04-20T09:30:00+02:00,churned
dee,2026-02-01,churned
END
out/label-escrow features.csv outcomes.csv --seed 1 --out dataset --date-zone Europe/Berlin
```
```text
read: 4
train: 2
test: 1
withheld: 1
  outcome_not_after_cutoff: 1
```

The folder `dataset` has to be new or empty, and its parent has to exist. It gets all three of
these files, or none:
- `train.csv` and `test.csv` have the feature rows, with the label as a last column. About one
  entity in five goes to test, chosen by a hash of its id and the seed.
- `withheld.csv` has each other row's line number, entity, cutoff and reason.

| Reason (the first that applies) | Meaning |
|-|-|
| `wrong_cell_count` | The row is longer or shorter than the header. |
| `blank_entity` | The row has no entity. |
| `bad_cutoff` | The cutoff isn't a time, as described below. |
| `no_outcome` | The entity has no outcome at all. |
| `outcome_not_after_cutoff` | None of its outcomes is surely after the cutoff. |
| `conflicting_labels` | The outcomes that could be next, or tie for next, disagree. |
| `blank_label` | Its next outcome has a blank label. |

Both inputs are UTF-8 CSV with a header. If your columns have other names, give them with
`--entity-column`, `--cutoff-column`, `--time-column` and `--label-column`.

A time is a date, or an RFC 3339 timestamp with an offset. Add `--assume-utc` to accept ones with no
offset, such as `2026-03-01 09:30:00`, as UTC.

A date is that day in the zone that `--date-zone` gives, which is an IANA name such as
`America/New_York` or `UTC`. **A run has one zone for all its dates,** in both files, so write any
from another zone as timestamps. The option never changes how a timestamp is read. Without it, dates
are days in UTC, and a run that has both dates and timestamps is refused unless it has
`--assume-utc`.

As a cutoff, a date means the end of its day. A dated outcome could have come at any moment of its
day, so a row only gets a label that's right whichever moment that was.

It exits with 0 once the folder is saved, even if rows were withheld or the counts couldn't be
printed. It exits with 1 for an input that it can't use, 2 for a wrong command line, and 3 if it
couldn't save. It works in memory: 10 million rows and 5 million outcomes (760 MB) took 39 seconds
and 3.3 GB.

## What's proved
For any two inputs and any options, the lines that a successful run makes for its files, read back
as CSV, keep these rules. src/rules.stet states them on the files' cells.
- No entity is in both `train.csv` and `test.csv`, and its file depends only on its id and the seed.
- Each row of those two has a feature row's cells, unchanged, and then a label. That label comes
  from a row of the outcomes with the same entity, and a time strictly after the cutoff.
- Where either time is only a date, that's so whatever moment of that day was meant, in the run's
  zone. And no outcome of the entity with another label could be the first after the cutoff, or tie
  for first.
- The three files together have as many rows as the features.

These are proved of each step, and so is that a run hands each step's result to the next:
- **Reading.** An input's text is refused just when it has broken CSV, a header that won't do or a
  bad outcome. Otherwise no row is lost, and each value comes from its own row and named column.
  An id, a time or a column's name loses the whitespace around it, and nothing else.
- **Times.** A date runs from its first moment in the zone, or in UTC, until the next date's, and is
  a bad time if those are the same. As a cutoff, it's the last nanosecond of that. A timestamp is
  the instant that it names, to the nanosecond, whatever the zone. Dates are only joined with
  timestamps if the run has `--date-zone` or `--assume-utc`.
- **Joining.** A label is that of the entity's first outcome after the cutoff, whatever moments the
  dated outcomes came at. A row is withheld just when one of the reasons above is true of it, and it
  gets the first. Withholding it never calls the function that opens a label.
  Each row goes to exactly one file, and each file has its rows in the order that they were read.
- **Writing.** The lines that are made for each file are its own rows, all of them and no others,
  whatever commas, quotes or line breaks they hold. A run saves one folder at most, never asks to
  replace one that has files in it, and writes no file outside that save. It gives the save no limit
  on the size of a file or of all three.
- **Ending.** A run with valid options fails only if its zone is unknown, it mixes dates and
  timestamps with neither option, an input can't be read or is refused, or the save fails. It exits
  with 0 just when the save succeeds, and no input makes it panic.

The proofs start at the parsed options and the text that was read, and stop at the lines that are
made for each file. They take Stet's libraries as given, with their definitions of CSV, dates,
zones, timestamps and whitespace. They don't say that a run finishes, or that it has enough memory.

## What's only tested
- Parsing the command line, and reading the inputs from the disk as UTF-8.
- That those lines, and nothing else, reach their files, which is tried with up to 120 MB.
- That no zone changes its clocks on 9999-12-31, which is taken to last 24 hours.
- How long a run takes, with long labels or with many outcomes for one entity.
- That the three files appear together, despite a kill, a power cut, a failing disk or a second run.
- Line numbers, the spelling of the reasons, the printed counts, error messages, and which exit code
  a failure gets.
- That the hash is SipHash, that a fifth of the entities go to test, and that a seed keeps its split
  in later releases.
- That another CSV reader, calendar and zone database agree with Stet's. Runs on awkward cells and
  times, in UTC and three zones, are compared with a model in Python, and one of 500,000 rows is
  checked row by row.

Nothing can check that your features were really computed before their cutoffs, that you gave
the right zone, or that two different ids aren't the same customer.
