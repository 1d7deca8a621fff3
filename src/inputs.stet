// Reads the CSV input files.
import csv
import ./escrow { Escrow, Outcome }
import ./ids { IdCase }
import ./times { Cutoff, Notation }
import ./whitespace

// The names of the columns that the join uses, and how their ids and times are written.
pub data Layout {
  entity: Text = "entity",
  cutoff: Text = "cutoff",
  time: Text = "time",
  label: Text = "label",
  id_case: IdCase = :exact,
  notation: Notation = Notation {},
}

// Why a whole file is refused. No case holds a cell, so a message can't give away a label.
pub type Problem =
  | no_header
  | missing_column(Text)
  | repeated_column(Text)
  | already_labeled(Text)
  | not_csv(csv.ParseError)
  | wrong_cell_count(line: Size)
  | blank_entity(line: Size)
  | bad_time(line: Size)

pub Problem is Shown {
  fn text(self) -> LogLine {
    match self {
      :no_header => "there's no header row"
      :missing_column(name) => "there's no column called {name}"
      :repeated_column(name) => "more than one column is called {name}"
      :already_labeled(name) => "there's already a column called {name}, which the join adds"
      :not_csv(error) => "line {error.line}: {error.kind.message()}"
      :wrong_cell_count(line) => "line {line}: the row doesn't have one cell for each column"
      :blank_entity(line) => "line {line}: the entity is blank"
      :bad_time(line) => "line {line}: the time isn't like 2026-03-01 or 2026-03-01T09:30:00Z"
    }
  }
}

// One bad outcome refuses the file. If it were skipped, the rows that it belongs to would get a
// later outcome's label.
pub fn read_outcomes(text: Str, layout: Layout, final_labels: Set<Text> = Set()) -> Escrow {
  // A file is refused only for its quoting, its header or a bad outcome.
  claim succeeds == (is_csv(text) and is_outcomes_table(table_in(text), layout))

  // No outcome is lost in reading.
  claim if succeeds { result.outcomes.size == table_in(text).size - 1 }

  // Each outcome's entity, time and label are the cells of one row, and each row gives one.
  claim if succeeds { are_outcomes_of(result.outcomes, table_in(text), layout) }
  claim if succeeds { result.final_labels == final_labels }

  var reader = csv.reader(text, ',')
  header = read_header(edit reader)
  prove has_read(reader, text, 1) and is_same_row(header, table_in(text)[0])
  entity_column = find_column(header, layout.entity)
  time_column = find_column(header, layout.time)
  label_column = find_column(header, layout.label)

  var outcomes = List<Outcome>()
  while next_row(edit reader) {
    invariant has_read(reader, text, 1 + outcomes.size)
    invariant every i, outcome in outcomes {
      is_outcome_of(outcome, table_in(text)[0], table_in(text)[i + 1], layout)
    }

    (cells, line) = (reader.row[..], reader.line)
    if cells.size != header.size { fail Problem.wrong_cell_count(line) }
    id = trimmed_cell(cells, entity_column)
    if id.is_empty() { fail Problem.blank_entity(line) }
    time = times.read_time(trimmed_cell(cells, time_column), layout.notation)
      else fail Problem.bad_time(line)
    label = trimmed_cell(cells, label_column)
    outcomes.push(Outcome(line, layout.id_case.key(id), time.span, time.form(), label))
  }

  Escrow(outcomes, final_labels)
}

pub data Features { header: List<Text>, rows: List<Row> }

pub type Row {
  pub readonly line: Size,
  pub readonly fits_header: Bool,
  pub readonly id: Text,  // as it's spelled, which is only for the report
  id_case: IdCase,
  pub readonly cutoff_text: Text,
  pub readonly cutoff: Cutoff?,  // This is none if `cutoff_text` isn't a time.
  // All the cells, as CSV with no line ending. A list of them would take many times the memory.
  pub readonly record: Text,
  pub readonly cells: ProofOnly<List<Text>>,
}
  claim @cells.size > 0 and @record == csv.format_row(@cells, @cells.size, ',')
  // A row's only cell gets extra quotes if it's empty or `\.`, but a time is longer than those.
  claim @cutoff is none or any cell in @cells { cell.size > 2 }

// Whose row it is, which can be compared with an outcome's entity. Keeping it beside the id would
// take a second text for each row.
pub fn Row.entity(self) -> Text {
  claim result == entity_of(self)

  @id_case.key(@id)
}

// False if the row is withheld for a fault of its own, and so is never compared with an outcome.
pub fn Row.is_usable(self) -> Bool { @fits_header and not @id.is_empty() and @cutoff is not none }

// A bad row is kept, so that it can be reported. Only broken CSV refuses the file, since then
// there's no telling where its rows end.
pub fn read_features(text: Str, layout: Layout) -> Features {
  // A file is refused only for its quoting or its header.
  claim succeeds == (is_csv(text) and is_features_table(table_in(text), layout))

  // No row is lost in reading.
  claim if succeeds { result.rows.size == table_in(text).size - 1 }

  // The header and the rows are the file's, and each row's id and cutoff are its own cells.
  claim if succeeds { result.is_read_from(table_in(text), layout) }

  var reader = csv.reader(text, ',')
  header = read_header(edit reader)
  prove has_read(reader, text, 1) and is_same_row(header, table_in(text)[0])
  entity_column = find_column(header, layout.entity)
  cutoff_column = find_column(header, layout.cutoff)
  if header.any(heading => is_called(heading, layout.label)) {
    fail Problem.already_labeled(layout.label)
  }

  var rows = List<Row>()
  while next_row(edit reader) {
    invariant has_read(reader, text, 1 + rows.size)
    invariant every i, row in rows {
      row.is_read_from(table_in(text)[0], table_in(text)[i + 1], layout)
    }

    cells = reader.row[..]
    cutoff_text = trimmed_cell(cells, cutoff_column)
    rows.push(Row {
      line: reader.line,
      fits_header: cells.size == header.size,
      id: trimmed_cell(cells, entity_column),
      id_case: layout.id_case,
      cutoff_text,
      cutoff: times.read_cutoff(cutoff_text, layout.notation),
      record: record_of(cells),
      cells: proof_only(cells),
    })
  }

  Features { header, rows }
}

// A short row may not reach the column.
fn trimmed_cell(cells: [Text], column: Int) -> Str {
  claim if cells.get(column) is some(cell) { result == trimmed(cell) } else { result == "" }

  if cells.get(column) is some(cell) { whitespace.trim(cell) } else { "" }
}

fn record_of(cells: [Text]) -> Text {
  claim result == csv.format_row(cells, cells.size, ',')

  var line = ""
  csv.add_exact_row(edit line, cells, ',', line_ending: :lf)
  line.trim_suffix("\n")
}

fn next_row(edit reader: csv.Reader) -> Bool {
  reader.next() catch error { fail Problem.not_csv(error) }
}

fn read_header(edit reader: csv.Reader) -> List<Text> {
  if not next_row(edit reader) { fail Problem.no_header }
  reader.row
}

fn find_column(header: [Text], name: Str) -> Int {
  claim every found: List<List<u8>> {
    if is_same_row(header, found) {
      succeeds == has_column(name, found) and (fails or result == column_called(name, found))
    }
  }

  if header.count(heading => is_called(heading, name)) > 1 { fail Problem.repeated_column(name) }
  header.find_where(heading => is_called(heading, name)) else fail Problem.missing_column(name)
}

fn is_called(heading: Str, name: Str) -> Bool { whitespace.trim(heading) == name }

// The rest defines the terms that the claims use. They see a row as the bytes of its cells.

// The rows of a CSV file, starting with its header. Blank lines aren't rows.
pub spec fn table_in(text: [u8]) -> List<List<List<u8>>> {
  csv.table_of(csv.without_bom(text, true), ',')
}

// True if the file's quotes and line breaks are all in order.
spec fn is_csv(text: [u8]) -> Bool { csv.is_table(csv.without_bom(text, true), ',', max_cells()) }

// The library's value for "no limit", which it doesn't export.
spec fn max_cells() -> Int { csv.reader("", ',').max_cells }

// True if the reader has passed exactly `count` of the text's rows.
spec fn has_read(reader: csv.Reader, text: Str, count: Int) -> Bool {
  reader.separator_byte() == ','
    and not reader.is_exact()
    and not reader.has_failed()
    and reader.names.is_empty()
    and reader.max_cells == max_cells()
    and csv.is_table(reader.remaining(), ',', max_cells()) == is_csv(text)
    and count <= table_in(text).size
    and csv.table_of(reader.remaining(), ',') == table_in(text)[count..]
}

pub spec fn is_same_row(cells: [Text], found: [List<u8>]) -> Bool {
  cells.size == found.size and every i, cell in cells { cell == found[i] }
}

// The cell without the whitespace around it. Every cell that a file can have passes the test here.
pub spec fn trimmed(cell: [u8]) -> [u8] {
  if cell.size <= Size.max_items() and is_utf8(cell) { whitespace.trim(cell).bytes } else { cell }
}

// The position of the first column with this name, or the header's size if there's none.
spec fn column_called(name: Str, header: [List<u8>]) -> Int {
  claim 0 <= result <= header.size
  claim every i in 0..result { trimmed(header[i]) != name }
  claim result == header.size or trimmed(header[result]) == name

  if header.size == 0 or trimmed(header[0]) == name {
    0
  } else {
    1 + column_called(name, header[1..])
  }
}

// True if exactly one column has this name.
spec fn has_column(name: Str, header: [List<u8>]) -> Bool {
  column = column_called(name, header)
  column < header.size and every i in column + 1..header.size { trimmed(header[i]) != name }
}

// The row's cell in the column with this name, which is empty if the row is too short.
pub spec fn cell_called(name: Str, header: [List<u8>], cells: [List<u8>]) -> [u8] {
  column = column_called(name, header)
  if column < cells.size { cells[column] } else { [] }
}

spec fn is_features_table(table: [List<List<u8>>], layout: Layout) -> Bool {
  table.size > 0
    and has_column(layout.entity, table[0])
    and has_column(layout.cutoff, table[0])
    and every heading in table[0] { trimmed(heading) != layout.label }
}

spec fn is_outcomes_table(table: [List<List<u8>>], layout: Layout) -> Bool {
  table.size > 0
    and has_column(layout.entity, table[0])
    and has_column(layout.time, table[0])
    and has_column(layout.label, table[0])
    and every i in 1..table.size {
      table[i].size == table[0].size
        and trimmed(cell_called(layout.entity, table[0], table[i])) != ""
        and times.span_of(trimmed(cell_called(layout.time, table[0], table[i])), layout.notation)
          is not none
    }
}

pub spec fn entity_of(row: Row) -> [u8] { row.id_case.key_of(row.id) }

pub spec fn Row.is_read_from(self, header: [List<u8>], cells: [List<u8>], layout: Layout) -> Bool {
  is_same_row(@cells, cells)
    and @fits_header == (cells.size == header.size)
    and @id == trimmed(cell_called(layout.entity, header, cells))
    and @id_case == layout.id_case
    and @cutoff_text == trimmed(cell_called(layout.cutoff, header, cells))
    and @cutoff == times.cutoff_of(@cutoff_text, layout.notation)
}

pub spec fn Features.is_read_from(self, table: [List<List<u8>>], layout: Layout) -> Bool {
  is_features_table(table, layout)
    and table.size == 1 + @rows.size
    and is_same_row(@header, table[0])
    and every i, row in @rows { row.is_read_from(table[0], table[i + 1], layout) }
}

pub spec fn is_outcome_of(
  outcome: Outcome,
  header: [List<u8>],
  cells: [List<u8>],
  layout: Layout,
) -> Bool {
  cells.size == header.size
    and outcome.entity == layout.id_case.key_of(trimmed(cell_called(layout.entity, header, cells)))
    and outcome.entity != ""
    and times.span_of(trimmed(cell_called(layout.time, header, cells)), layout.notation)
      == outcome.time
    and times.form_of(trimmed(cell_called(layout.time, header, cells))) == outcome.form
    and outcome.has_label(trimmed(cell_called(layout.label, header, cells)))
}

pub spec fn are_outcomes_of(outcomes: [Outcome], table: [List<List<u8>>], layout: Layout) -> Bool {
  table.size == 1 + outcomes.size
    and (every outcome in outcomes {
      any i in 1..table.size { is_outcome_of(outcome, table[0], table[i], layout) }
    })
    and every i in 1..table.size {
      any outcome in outcomes { is_outcome_of(outcome, table[0], table[i], layout) }
    }
}
