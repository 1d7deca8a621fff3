// Writes a dataset as CSV.
//
// The writers declare that they fail only as `add` does, so none can refuse a file for its size.
import csv
import ./inputs
import ./join { Example, Withheld }

// The outcome's time is left out, since a model could learn the future from it.
pub fn write_examples<E>(header: [Text], examples: [Example], add: fn([u8]) fails E) fails E {
  // It writes the header, and then each row's cells followed by its label.
  claim before add_line(line, _) { is_next_line(line, example_table(header, examples)) }
  claim if succeeds { add_line.calls.size == 1 + examples.size }

  add_line(csv_line(header), add)
  for example in examples { add_line(example_line(example), add) }
}

pub fn write_withheld<E>(entries: [Withheld], add: fn([u8]) fails E) fails E {
  // It writes one line for each entry, with its row's own values and its one reason.
  claim before add_line(line, _) { is_next_line(line, report_table(entries)) }
  claim if succeeds { add_line.calls.size == 1 + entries.size }

  add_line(csv_line(["line", "entity", "cutoff", "reason"]), add)
  for entry in entries {
    row = entry.row
    add_line(csv_line(["{row.line}", row.id, row.cutoff_text, entry.reason.code()]), add)
  }
}

// A claim can't name the calls of a closure, so every line has to go through here.
fn add_line<E>(line: [u8], add: fn([u8]) fails E) fails E { add(line) }

fn example_line(example: Example) -> Text {
  claim result == line_of(example.row.cells + [example.label])

  // The empty cell gives the comma. Without it, the label would be quoted as a row's only cell is.
  "{example.row.record}{csv_line(["", example.label])}"
}

fn csv_line(cells: [Text]) -> Text {
  claim result == line_of(cells)

  var line = ""
  csv.add_exact_row(edit line, cells, ',', line_ending: :lf)
  line
}

// The rest defines the terms that the claims use, and proves that what's written reads back.

pub spec fn example_table(header: [Text], examples: [Example]) -> List<List<Text>> {
  [header] + examples.map(example => example.row.cells + [example.label])
}

pub spec fn report_table(entries: [Withheld]) -> List<List<Text>> {
  header: List<Text> = ["line", "entity", "cutoff", "reason"]
  [header] + entries.map(entry => report_cells(entry))
}

spec fn report_cells(entry: Withheld) -> List<Text> {
  ["{entry.row.line}", entry.row.id, entry.row.cutoff_text, entry.reason.code()]
}

spec fn line_of(cells: [Text]) -> [u8] { csv.format_row(cells, cells.size, ',') + "\n" }

// True if the line is the table's first that hasn't been added yet.
spec fn is_next_line(line: [u8], table: [List<Text>]) -> Bool {
  add_line.calls.size < table.size and line == line_of(table[add_line.calls.size])
}

// A file that holds the table's lines.
pub spec fn file_of(table: [List<Text>]) -> [u8] { table.flat_map(cells => line_of(cells)) }

// Whatever commas, quotes or line breaks its cells hold, a file reads back as the same table.
pub proof fn file_reads_back(table: [List<Text>]) {
  require every cells in table { cells.size > 0 }
  claim is_same_table(table, inputs.table_in(file_of(table)))

  lines_read_back(table)
  if table.size > 0 {
    has_no_bom(table[0], table[0].size, "\n" + file_of(table[1..]))
  }
}

spec fn is_same_table(table: [List<Text>], found: [List<List<u8>>]) -> Bool {
  table.size == found.size and every i, cells in table { inputs.is_same_row(cells, found[i]) }
}

proof fn lines_read_back(table: [List<Text>]) {
  require every cells in table { cells.size > 0 }
  claim is_same_table(table, csv.table_of(file_of(table), ','))

  if table.size > 0 {
    lines_read_back(table[1..])
    prove file_of(table) == line_of(table[0]) + file_of(table[1..])
    csv.row_round_trip(table[0], ',', "\n", file_of(table[1..]), false)
    csv.table_splits_at_first_record(table[0], file_of(table), ',')
  }
}

proof fn has_no_bom(cells: [Text], count: Int, rest: [u8]) {
  require 0 < count <= cells.size, rest.size > 0, rest[0] == ',' or rest[0] == '\n'
  claim not (csv.format_row(cells, count, ',') + rest).starts_with("\u{feff}")

  if count > 1 {
    has_no_bom(cells, count - 1, "," + csv.format_cell(cells[count - 1], false, ',') + rest)
  }
}
