# Reviews
Each describes the program at its own commit. Gaps 1, 2, 3, 7 and 11 have since been mended.

## 2027-01-07, at 1cd47b6
**No bug found.** These were tried on the built program:
- **Labels.** 48,000 rows with many ties, with and without a window, `--final-label` and
  `--ignore-id-case`, agreed with a model that tries nine moments of each dated outcome's day.
- **Times.** The end of each day around every clock change from 1970 to 2045, and in 2400 and 9999,
  agreed with Python's in all 598 zones, given the same zone data. Also 29 odd spellings of a time,
  the years 0 and 9999, and the horizon's limits.
- **Text.** Stray quotes, bare CRs, UTF-16, Latin-1, byte-order marks, empty and cut files, a file
  joined to itself, clashing column names, odd default labels, and the output as input.
- **Files.** Links, pipes, odd names and existing folders for `--out`, four runs racing for one
  folder, and a kill during the save followed by a rerun.
- **Size.** A features file of 4.5 GB took 8 seconds and 8.6 GB. A million rows took about 2 seconds
  at most, even against a million tied outcomes of one entity in many spellings. A 40 MB cell and a
  million columns each took under a second.

### For the owner to decide
Each of these follows README.md or NOTES.md, but could hurt a user. The worst is first. All use
`--seed 1`, and "a window" is `--horizon 30d --observed-until 2026-06-30 --default-label 0`.

1. **With `--ignore-id-case`, an entity's set depends on its spelling.** This is NOTES.md's open
   question. The ticket keeps the split as it was, and SPEC.md wants one set for each entity.
   - Features with only `ann` put her in test, and a later export with only `Ann` puts her in train,
     with no warning. A model trained on one export and tested on the other has seen her.
   - Features with both are refused, and the message names one pair at a time. In a year of
     snapshots of 20,000 customers, capitalizing 100 of them from July on gave no dataset at all.
   - The same files can pass and later be refused. With a window, the rows `ann,2026-01-31` and
     `Ann,2026-06-15` exit with 0, but with `--observed-until 2026-07-31` they exit with 1.
2. **A space before a label hides it from `--final-label`.** Outcomes with the header
   `entity, time, label` and the row `cy, 2026-01-10, 1` are accepted, since ids, times and columns'
   names are trimmed. Labels aren't. So with a window and `--final-label 1`, the row `cy,2026-01-31`
   is labeled `0`, though that customer had left. Nothing says that no outcome had the final label.
3. **Outcomes that match no row go unmentioned.** With a window, the row `7,2026-01-31` and the
   outcome `7.0,2026-02-10,1` give `0`. Outcomes with only a header give every row `0`. The one sign
   is a high count of `defaulted`.
4. **`--assume-utc` can let a known outcome through when the data is in local time.** With
   `--date-zone Asia/Tokyo --assume-utc`, the row `cy,2026-01-31` gets the label of an outcome at
   `2026-01-31 18:00:00`. That time is read as UTC, so it's the next day in Tokyo. No option reads
   it in the run's zone, and without `--assume-utc` the run is refused.
5. **A file that's cut inside its last cell is taken as whole.** Outcomes that end in
   `cy,2026-02-10,chur`, with no line break, give the label `chur`. CSV allows that ending.
6. **An hour that repeats across midnight counts as the later date.** With
   `--date-zone America/St_Johns`, the row `cy,2010-11-06` gets the label of an outcome at
   `2010-11-06T23:30:00-03:30`, which is on the cutoff's own date by the local clock.

### What README.md calls proved
One sentence wasn't proved: that withholding a row never calls the function that opens a label. In a
copy that opened each row's label before it looked at the window, `stet prove` still passed. The
committed code doesn't do that, and it is proved that withheld.csv has no column for a label.

## 2027-01-07, at 7fb96a2
**No bug found.** This review looked where the one above didn't, and mostly ran the program that
`stet release` makes from a fresh clone. As asked, it didn't check what README.md calls proved.
- **Options.** Repeated and misspelled options, missing values, values that start with a dash, 13
  spellings of the seed, odd zone names, one column in two roles, and the two files swapped.
- **The split.** Ids of 1 to 600 characters agreed with a separate SipHash under seven seeds, up to
  2^64 - 1. Of 100,000 numbered ids or addresses, a fifth went to test, and any two of six seeds
  shared about 4% of them, as chance would.
- **Reading.** 200,000 mistyped times, with and without `--assume-utc`, agreed with a separate
  parser to the nanosecond. 30,000 rows with line breaks in their cells, blank lines and mixed line
  endings kept their cells and line numbers. Also exports joined by `cat`, and placeholder values.
- **Saving.** Limits on file size and open files, three signals before and during the save, a folder
  that someone fills meanwhile, and a link, file or folder already at `.partial-tree-of-NAME`. None
  left part of a dataset at `--out` or removed a user's file. Also umasks, a group's shared folder,
  long names, and an input that's replaced or cut short as the run starts.
- **Speed.** 500,000 rows took under a second with the outcomes in four awkward orders, a 20 MB id
  or rival label, 20 million blank lines, or dates in the year 9000. With ids that share their first
  500 bytes, they took 4 seconds.

### For the owner to decide
These are in addition to the six above. None breaks SPEC.md or a ticket, but each could hurt a user.
The worst is first. All use `--seed 1` and exit with 0, and "a window" is as above.

7. **A second `--final-label` silently replaces the first.** Take the outcomes
   `cy,2026-01-10,churned` and `ann,2026-01-20,closed`, and a row for each on 2026-01-31. With a
   window and `--final-label churned --final-label closed`, `ann` is withheld as `already_ended`,
   but `cy` is labeled `0`, though that customer had left. There's no way to name two endings. Any
   repeated option keeps its last value, and neither README.md, NOTES.md nor the help says so.
8. **`outcome_on_edge` skews the labels, since it only takes rows that have an outcome.** 20,000
   customers were cut off at `2026-01-31T12:00:00Z`, and each cancelled at a random time in the next
   60 days. With `--date-zone UTC` and a window of `7d`, 2,353 rows got `1` when the cancellations
   were timestamps, and 2,044 when they were dates. With `1d`, 328 did, and then **none**, since no
   whole date fits in such a window. The withheld rows are counted, but README.md doesn't warn of
   the skew. The reason also applies when the outcome's label is the default, so the row's label is
   the same either way. The window's ticket asks for that, but NOTES.md's rule 5 reads otherwise.
9. **A date that was exported as midnight loses its protection.** The row `cy,2026-01-31T00:00:00Z`
   gets the label of an outcome at `2026-01-31T09:00:00Z`, while `cy,2026-01-31` is withheld under
   `--date-zone UTC`. If that row is a daily snapshot, its features already cover the outcome.
   Nothing remarks on a file whose times are all midnight.
10. **Two stray quotes swallow the rows between them.** With a window, rows for all three on
    2026-01-31, and these outcomes, `ann` and `bo` are labeled `0`:
    ```text
    entity,time,label,note
    cy,2026-02-10,1,"too dear
    ann,2026-02-11,1,moved
    bo,2026-02-12,1,wanted 27"
    ```
    That's valid CSV for one outcome, and the counts don't say how many outcomes were read. In the
    features, the same slip put `ann`'s line, which belongs in test, inside a cell of train.csv.
11. **`--observed-until` may be in the future.** On 2027-01-07, `--horizon 90d --observed-until
    2027-12-31 --default-label 0` labeled the row `cy,2027-01-05` as `0`, two days into its window.
    So one mistyped year turns off `window_open`. Today's date counts as complete, too.
12. **Placeholders for a missing value count as real ones.** With the id `NULL`, `NA` or `\N` in
    both files, a row with no known customer gets the label of any outcome with no known customer.
    The labels `NA` and `\N` are written, and without a window an outcome dated `9999-12-31` gives
    its label.
13. **`--date-zone EST` is accepted, and has no daylight saving.** The row
    `cy,2026-07-02T00:30:00-04:00` then gets the label of an outcome dated `2026-07-02`, which may
    already have come. With `America/New_York`, it's withheld. `PST` and `IST` are refused.
