# Label Escrow Splitter

Joins feature rows to outcome labels without leaking the future, and splits them so that no entity
is in both the training set and the test set. Each row gets the label of its entity's first outcome
strictly after the row's cutoff. Any other row is withheld, and reported with the reason.

## Run it
Build it with `stet release -o out/label-escrow`, and then:

```sh
cat > features.csv <<END
entity,cutoff,spend
ann,2026-01-31,120
cy,2026-01-31,15
cy,2026-03-31,80
dee,2026-02-10,45
END
cat > outcomes.csv <<END
entity,time,label
ann,2026-02-15,renewed
cy,2026-02-20,renewed
cy,2026-04-20T09:30:00+02:00,churned
dee,2026-02-01,churned
END
out/label-escrow features.csv outcomes.csv --seed 1 --out dataset
```
```text
read: 4
train: 2
test: 1
withheld: 1
  outcome_not_after_cutoff: 1
```

The folder `dataset` has to be new or empty, and its parent has to exist. It gets all three of
these files, or none:
- `train.csv` and `test.csv` have the feature rows, with the label as a last column. About one
  entity in five goes to test, chosen by a hash of its id and the seed.
- `withheld.csv` has each other row's line number, entity, cutoff and reason.

| Reason (the first that applies) | Meaning |
|-|-|
| `wrong_cell_count` | The row is longer or shorter than the header. |
| `blank_entity` | The row has no entity. |
| `bad_cutoff` | The cutoff isn't a time, as described below. |
| `no_outcome` | The entity has no outcome at all. |
| `outcome_not_after_cutoff` | All its outcomes are at or before the cutoff. |
| `conflicting_labels` | Its next outcomes are at the same time, and disagree. |
| `blank_label` | Its next outcome has a blank label. |

Both inputs are UTF-8 CSV with a header. If your columns have other names, give them with
`--entity-column`, `--cutoff-column`, `--time-column` and `--label-column`.

A time is a date, or an RFC 3339 timestamp with an offset. Add `--assume-utc` to accept ones with no
offset, such as `2026-03-01 09:30:00`. A date is a day in UTC: as a cutoff it means the end of that
day, and as an outcome's time, the start. So a row cut off on a date never gets that day's label.

It exits with 0 even if rows were withheld, 1 for an input that it can't use, 2 for a wrong command
line, and 3 if it couldn't save. It works in memory: 10 million rows and 5 million outcomes (800 MB)
took 52 seconds and 2.8 GB.

## What's proved
A file that's accepted yields as many rows or outcomes as it holds. For any rows, outcomes and seed
that have been read, the join guarantees that:
- No entity is in both sets, and an entity's set depends only on its id and the seed.
- Every label is that of the entity's first outcome strictly after the row's cutoff.
- Every row is in exactly one of the training set, the test set and the report.
- A withheld row has one reason, and that reason is true of it.

## What's only tested
- Which files are accepted, finding their columns, and turning cells into ids, times and labels.
- Passing the options and the inputs to the join, and writing its result as CSV and as counts.
  Whole runs are compared with a simple model, and one of 500,000 rows is checked row by row.
- That a row with several faults gets the first reason.
- That a fifth of the entities go to test, and that a seed keeps its split in later releases.
- That the three files appear together, despite a kill, a power cut, a failing disk or a second run.

Nothing can check that your features were really computed before their cutoffs, or that two
different ids aren't the same customer.
