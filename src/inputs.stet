// Reads the CSV input files.
import csv
import unicode
import ./escrow { Escrow, Outcome }
import ./times

// The names of the columns that the join uses.
pub data Layout {
  entity: Text = "entity",
  cutoff: Text = "cutoff",
  time: Text = "time",
  label: Text = "label",
}

// Why a whole file is refused. No case holds a cell, so a message can't give away a label.
pub type Problem =
  | no_header
  | missing_column(Text)
  | repeated_column(Text)
  | not_csv(csv.ParseError)
  | wrong_cell_count(line: Size)
  | blank_entity(line: Size)
  | bad_time(line: Size)

pub Problem is Shown {
  fn text(self) -> LogLine {
    match self {
      :no_header => "there's no header row"
      :missing_column(name) => "there's no column called {name}"
      :repeated_column(name) => "more than one column is called {name}"
      :not_csv(error) => "line {error.line}: {error.kind.message()}"
      :wrong_cell_count(line) => "line {line}: the row doesn't have one cell for each column"
      :blank_entity(line) => "line {line}: the entity is blank"
      :bad_time(line) => "line {line}: the time isn't like 2026-03-01 or 2026-03-01T09:30:00Z"
    }
  }
}

// One bad outcome refuses the file. If it were skipped, the rows that it belongs to would get a
// later outcome's label.
pub fn read_outcomes(text: Str, layout: Layout) -> Escrow {
  var reader = csv.reader(text, ',')
  header = read_header(edit reader)
  entity_column = find_column(header, layout.entity)
  time_column = find_column(header, layout.time)
  label_column = find_column(header, layout.label)

  var outcomes = List<Outcome>()
  while next_row(edit reader) {
    (cells, line) = (reader.row[..], reader.line)
    if cells.size != header.size { fail Problem.wrong_cell_count(line) }
    entity = unicode.trim(cells[entity_column])
    if entity.is_empty() { fail Problem.blank_entity(line) }
    time =
      times.read_outcome_time(unicode.trim(cells[time_column])) else fail Problem.bad_time(line)
    outcomes.push(Outcome(entity, time, cells[label_column]))
  }

  Escrow(outcomes)
}

fn next_row(edit reader: csv.Reader) -> Bool {
  reader.next() catch error { fail Problem.not_csv(error) }
}

fn read_header(edit reader: csv.Reader) -> List<Text> {
  if not next_row(edit reader) { fail Problem.no_header }
  reader.row
}

fn find_column(header: [Text], name: Str) -> Int {
  if header.count(heading => is_called(heading, name)) > 1 { fail Problem.repeated_column(name) }
  header.find_where(heading => is_called(heading, name)) else fail Problem.missing_column(name)
}

fn is_called(heading: Str, name: Str) -> Bool { unicode.trim(heading) == name }
