# Reviews

## 2027-01-07, at 1cd47b6
**No bug found.** These were tried on the built program:
- **Labels.** 48,000 rows with many ties, with and without a window, `--final-label` and
  `--ignore-id-case`, agreed with a model that tries nine moments of each dated outcome's day.
- **Times.** The end of each day around every clock change from 1970 to 2045, and in 2400 and 9999,
  agreed with Python's in all 598 zones, given the same zone data. Also 29 odd spellings of a time,
  the years 0 and 9999, and the horizon's limits.
- **Text.** Stray quotes, bare CRs, UTF-16, Latin-1, byte-order marks, empty and cut files, a file
  joined to itself, clashing column names, odd default labels, and the output as input.
- **Files.** Links, pipes, odd names and existing folders for `--out`, four runs racing for one
  folder, and a kill during the save followed by a rerun.
- **Size.** A features file of 4.5 GB took 8 seconds and 8.6 GB. A million rows took about 2 seconds
  at most, even against a million tied outcomes of one entity in many spellings. A 40 MB cell and a
  million columns each took under a second.

### For the owner to decide
Each of these follows README.md or NOTES.md, but could hurt a user. The worst is first. All use
`--seed 1`, and "a window" is `--horizon 30d --observed-until 2026-06-30 --default-label 0`.

1. **With `--ignore-id-case`, an entity's set depends on its spelling.** This is NOTES.md's open
   question. The ticket keeps the split as it was, and SPEC.md wants one set for each entity.
   - Features with only `ann` put her in test, and a later export with only `Ann` puts her in train,
     with no warning. A model trained on one export and tested on the other has seen her.
   - Features with both are refused, and the message names one pair at a time. In a year of
     snapshots of 20,000 customers, capitalizing 100 of them from July on gave no dataset at all.
   - The same files can pass and later be refused. With a window, the rows `ann,2026-01-31` and
     `Ann,2026-06-15` exit with 0, but with `--observed-until 2026-07-31` they exit with 1.
2. **A space before a label hides it from `--final-label`.** Outcomes with the header
   `entity, time, label` and the row `cy, 2026-01-10, 1` are accepted, since ids, times and columns'
   names are trimmed. Labels aren't. So with a window and `--final-label 1`, the row `cy,2026-01-31`
   is labeled `0`, though that customer had left. Nothing says that no outcome had the final label.
3. **Outcomes that match no row go unmentioned.** With a window, the row `7,2026-01-31` and the
   outcome `7.0,2026-02-10,1` give `0`. Outcomes with only a header give every row `0`. The one sign
   is a high count of `defaulted`.
4. **`--assume-utc` can let a known outcome through when the data is in local time.** With
   `--date-zone Asia/Tokyo --assume-utc`, the row `cy,2026-01-31` gets the label of an outcome at
   `2026-01-31 18:00:00`. That time is read as UTC, so it's the next day in Tokyo. No option reads
   it in the run's zone, and without `--assume-utc` the run is refused.
5. **A file that's cut inside its last cell is taken as whole.** Outcomes that end in
   `cy,2026-02-10,chur`, with no line break, give the label `chur`. CSV allows that ending.
6. **An hour that repeats across midnight counts as the later date.** With
   `--date-zone America/St_Johns`, the row `cy,2010-11-06` gets the label of an outcome at
   `2010-11-06T23:30:00-03:30`, which is on the cutoff's own date by the local clock.

### What README.md calls proved
One sentence wasn't proved: that withholding a row never calls the function that opens a label. In a
copy that opened each row's label before it looked at the window, `stet prove` still passed. The
committed code doesn't do that, and it is proved that withheld.csv has no column for a label.
