# Notes

## Rules that must always hold
1. No entity appears in both the training and the test output, under any of its spellings.
2. A label is only written beside a row of its own entity, whose cutoff is strictly before that
   outcome's time. The default label is the one label that needs no outcome behind it.
3. Rows written plus rows withheld equals rows read, and each withheld row gives one reason.
4. An entity's split depends only on its id and the seed, so reruns with the same seed agree. With
   `--ignore-id-case`, it never depends on the case of A to Z in either file.
5. A row that can safely be labeled is never withheld.
6. The three output files always come from one run. An old training file beside a new test file
   could share entities.
7. Any label but the default is only written if it's that of the entity's first outcome strictly
   after the cutoff, whatever moments of their days, in the run's zone, the dated outcomes came at.
   With a window, that outcome is in it.
8. A row is defaulted only if its whole window was observed, and no outcome of its entity could be
   in it.
9. Whether a row is withheld as `window_open` never depends on the outcomes.
10. With `--ignore-id-case`, changing the case of A to Z in the outcomes' ids never changes the
    counts or the files.
11. No id is rewritten in the output.
12. A row is never labeled if its entity could have had any final label by its cutoff, whatever
    whitespace surrounds that label.
13. No row is labeled from a window that hasn't ended yet.

## Other rules
- Whitespace around an id, a time or a column's name is ignored. Otherwise ids are compared exactly,
  so ids that only look alike are different entities, and can be in different sets: `Ann` and `ann`,
  `7` and `007` or `7.0`, or `zoë` with its accent encoded in two ways. The one exception is
  that with `--ignore-id-case`, ids that differ only in the case of A to Z name the same entity.
- Whitespace is Unicode's, along with U+200B to U+200D, U+2060 and the byte-order mark U+FEFF. An id
  or a label that has nothing else is blank.
- The seed is required, and is a whole number from 0 to 2^64 - 1. It and eight zero bytes make the
  SipHash-2-4 key, little-endian. An entity goes to test if its id's hash is a multiple of 5.
- One entity in five goes to test, and no option changes that.
- Without a window, a row gets the first outcome after its cutoff, however far ahead. An earlier
  outcome doesn't disqualify it, unless it has a `--final-label`.
- A window's options are checked before either file is read. A missing companion, a bad horizon or
  time, an `--observed-until` that ends in the future, or any label that's blank or isn't UTF-8
  exits with 2, and the message names the option.
- A horizon is digits and then a lowercase `d` or `h`, with no sign or spaces. It may start with 0.
- A date that the zone skipped counts toward `--horizon`. So `2d` from 2011-12-29 in Pacific/Apia
  ends with 2011-12-31, and `1d` is an empty window, which gets the default label.
- A window of days that runs past 9999-12-31 is always open.
- Outcomes after `--observed-until` are still read and checked.
- The default label may be one that outcomes have too, or a final label. `defaulted` counts only
  the rows that had no outcome in their window.
- Rows keep their order and their cells. Repeated rows are all kept, and rows can share an outcome.
- Empty lines aren't rows, but a line of spaces is a row with one cell. A row's line number is the
  line that it starts on, counting from 1.
- Output lines end in LF, and cells are quoted only where they have to be.
- Of an outcome, only the column that's named as the label is written. The report has no labels.
- Outcomes that could be a row's next, or tie for next, agree if their labels are the same once
  they're trimmed, so all blank labels agree. One that's dated on the day of a timed cutoff can
  conflict, but can't give a label by itself. On the day of a dated cutoff, it's past.
- One outcome with the wrong number of cells, a blank entity or a bad time refuses the whole run,
  since skipping it could give rows a later outcome's label.
- Broken quoting in either file refuses the run, and so does a needed column that's missing or
  repeated, or a features file that already has a column with the label's name.
- Times are compared to the nanosecond, and any further digits are dropped, never rounded.
- A leap second (`23:59:60`) is a bad time, as is a timestamp outside the years 0 to 9999 in UTC.
  So one in the outcomes refuses the run.
- A date lasts from its first moment in the run's zone until the next date's first, with daylight
  saving. So if the clocks go back across midnight, the time that they repeat is part of the later
  date. A date that the zone skipped is a bad time.
- A zone's name is case-sensitive, and an unknown one exits with 2. The zones' rules are built into
  the program, so it needs a new build when a country changes its clocks.
- With both options, dates are in the `--date-zone`, and timestamps with no offset are still UTC.
- A run that's refused for mixing dates and timestamps exits with 1, and names the first line of
  each, looking in the features first. Every outcome counts toward a mix, and so does every row but
  those withheld as `wrong_cell_count`, `blank_entity` or `bad_cutoff`. So does `--observed-until`,
  which is named only if neither file has a time of its kind. The horizon's unit doesn't count.
- Any dataset that fits in memory and on the disk is saved.
- Rows that are withheld take about as long whatever the length of their outcomes' labels.
- A window and its counts don't make a run much slower, however many entities there are or outcomes
  one has. Nor does `--ignore-id-case`, however many spellings an entity has.
- `--out` can't be a link, or end in `.`. An empty folder there is replaced by a new one, which has
  its permissions less the umask, but not its group or its access list.
- A run that's killed while it saves leaves `.partial-tree-of-NAME` beside `--out`, with part of the
  data. The next run with the same `--out` removes it.
