import ./times { Instant }

fn instant(timestamp: Str) -> Instant {
  times.read_cutoff(timestamp, Notation {})?.instant else panic("a valid timestamp")
}

test "outcomes are found by their columns' names, with spaces around their cells ignored" {
  text = "\u{feff}label,note, time ,entity\r\n\r\n\" a,b\",x, 2026-03-01 , ann\u{a0}\r\n"
  held = read_outcomes(text, Layout {})
  expect held.release("ann", instant("2026-02-28T23:59:59Z")) == :released("a,b")
  expect held.release("ann", instant("2026-03-01T00:00:00Z")) == :refused(:outcome_not_after_cutoff)
}

test "an outcomes file needs each of its columns once" {
  expect read_outcomes("\n", Layout {}) fails :no_header
  expect read_outcomes("entity,label\n", Layout {}) fails :missing_column("time")
  expect read_outcomes("entity,time,label,label \n", Layout {}) fails :repeated_column("label")
  expect read_outcomes("entity,time,label\n", Layout {}).outcomes.is_empty()
}

fn read_with_third_line(line: Str) -> Escrow {
  read_outcomes("entity,time,label\nann,2026-03-01,1\n{line}\n", Layout {})
}

test "one bad outcome refuses the file" {
  expect read_with_third_line("bob,2026-03-01") fails :wrong_cell_count(3)
  expect read_with_third_line("bob,2026-03-01,1,5") fails :wrong_cell_count(3)
  expect read_with_third_line(" ,2026-03-01,1") fails :blank_entity(3)
  expect read_with_third_line("bob,March,1") fails :bad_time(3)
  expect read_with_third_line("bob,2026-03-01,\"1") fails :not_csv(_)
}

test "a feature row keeps its cells, and the line that it starts on" {
  text = "note,entity,cutoff\r\n\"two\nlines\", ann ,2026-03-01\r\n\r\n\"a\"\"b\",\"bob\",soon"
  [first, second] = read_features(text, Layout {}).rows else panic("two rows")
  expect first.line == 2 and first.fits_header and first.id == "ann"
  expect first.cutoff_text == "2026-03-01"
  expect first.cutoff?.instant == instant("2026-03-01T23:59:59.999999999Z")
  expect first.record == "\"two\nlines\", ann ,2026-03-01"
  expect second.line == 5 and second.cutoff is none and second.record == `"a""b",bob,soon`
}

test "feature rows of the wrong length are kept" {
  rows = read_features("entity,cutoff\nann\nbob,2026-03-01,1\n,\n", Layout {}).rows
  expect rows.map(row => row.fits_header) == [false, false, true]
}

test "a features file is refused for its header or its quotes" {
  expect read_features("", Layout {}) fails :no_header
  expect read_features("entity,x\n", Layout {}) fails :missing_column("cutoff")
  expect read_features("entity,cutoff,entity\n", Layout {}) fails :repeated_column("entity")
  expect read_features("entity,cutoff,label\n", Layout {}) fails :already_labeled("label")
  expect read_features("entity,cutoff\n\"ann,2026-03-01\n", Layout {}) fails :not_csv(_)
}
