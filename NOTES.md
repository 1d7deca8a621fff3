# Notes

## Rules that must always hold
1. An entity's set depends only on its id and the seed, so no entity is in both sets, and reruns
   agree. With `--ignore-id-case`, the case of A to Z in either file never changes a set, and in the
   outcomes' ids it changes nothing at all.
2. A row's label is that of its own entity's first outcome strictly after the cutoff, whatever
   moments of their days the dated outcomes came at. With a window, that outcome is in the window.
   The one exception is the default label, which is only given if no outcome of the entity could be
   in the window.
3. With a window, a row is only labeled if its whole window was observed and has already ended, and
   its entity can't have had any final label by the cutoff, whatever whitespace is around it.
4. Rows written plus rows withheld equals rows read. A row is withheld just when one of the reasons
   that README.md lists is true of it, and it gives only the first of them.
5. Whether a row is withheld as `window_open` never depends on the outcomes.
6. The three output files always come from one run. An old training file beside a new test file
   could share entities.
7. No id is rewritten in the output.

## Other rules
### The command line
- The seed is required, and is a whole number from 0 to 2^64 - 1. It and eight zero bytes make the
  SipHash-2-4 key, little-endian. An entity goes to test if its id's hash is a multiple of 5.
- The options are checked before either file is read, and the message names the one that's wrong. A
  label in an option can't be blank, and has to be UTF-8.
- A horizon has a lowercase `d` or `h`, and no sign or spaces. It may start with 0.
- A zone's name is case-sensitive. The zones' rules are built into the program, so it needs a new
  build when a country changes its clocks.

### Reading
- Whitespace is Unicode's, along with U+200B to U+200D, U+2060 and the byte-order mark U+FEFF. It's
  ignored around a time or a column's name too. An id or a label that has nothing else is blank.
- Ids that only look alike are different entities, even `zoë` with its accent encoded in two ways.
- Empty lines aren't rows, but a line of spaces is a row with one cell. A row's line number is the
  line that it starts on, counting from 1.
- Any outcome with the wrong number of cells, a blank entity or a bad time refuses the whole run,
  since skipping it could give rows a later outcome's label.
- Broken quoting in either file refuses the run, and so does a needed column that's missing or
  repeated, or a features file that already has a column with the label's name.

### Times
- Times are compared to the nanosecond, and any further digits are dropped, never rounded.
- A leap second (`23:59:60`) is a bad time, as is a timestamp outside the years 0 to 9999 in UTC.
- A date lasts from its first moment in the run's zone until the next date's first. So if the clocks
  go back across midnight, the hour that they repeat is part of the later date.
- A date that the zone skipped is a bad time, but counts toward `--horizon`. So `2d` from 2011-12-29
  in Pacific/Apia ends with 2011-12-31, and `1d` is an empty window, which gets the default label.
- A window of days that runs past 9999-12-31 is always open.
- A run that's refused for mixing dates and timestamps exits with 1, and names the first line of
  each, looking in the features first. Every outcome counts toward a mix, and so does every row but
  those withheld as `wrong_cell_count`, `blank_entity` or `bad_cutoff`. `--observed-until` is named
  only if neither file has a time of its kind. The horizon's unit doesn't count.

### Labels
- Outcomes that could be a row's next, or tie for next, agree if their labels are the same once
  they're trimmed, so all blank labels agree. One that's dated on the day of a timed cutoff can
  conflict, but can't give a label by itself. On the day of a dated cutoff, it's past.
- The default label may be one that outcomes have too, or a final label. `defaulted` counts only
  the rows that had no outcome in their window.
- Repeated rows are all kept, and rows can share an outcome.

### Saving
- Output lines end in LF, and cells are quoted only where they have to be.
- `--out` can't be a link, or end in `.`. An empty folder there is replaced by a new one, which has
  its permissions less the umask, but not its group or its access list.
- A run that's killed while it saves leaves `.partial-tree-of-NAME` beside `--out`, with part of the
  data. The next run with the same `--out` removes it.

### Speed
- Rows that are withheld take about as long whatever the length of their outcomes' labels.
- Neither a window nor `--ignore-id-case` makes a run much slower, however many entities there are,
  or however many outcomes or spellings one has.
