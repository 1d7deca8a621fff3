// Writes a dataset as CSV, and sums it up for the terminal.
import csv
import ./join { Dataset, Example, Withheld }

// The outcome's time is left out, since a model could learn the future from it.
pub fn write_examples<E>(header: [Text], examples: [Example], add: fn([u8]) fails E) {
  add(csv_line(header))
  for example in examples { add("{example.row.record},{csv_line([example.label])}") }
}

pub fn write_withheld<E>(entries: [Withheld], add: fn([u8]) fails E) {
  add("line,entity,cutoff,reason\n")
  for entry in entries {
    row = entry.row
    add(csv_line(["{row.line}", row.entity, row.cutoff_text, entry.reason.code()]))
  }
}

fn csv_line(cells: [Text]) -> Text {
  var line = ""
  csv.add_exact_row(edit line, cells, ',', line_ending: :lf)
  line
}

pub fn summary(rows_read: Int, dataset: Dataset) -> Text {
  var by_reason = Map<Text, Int>()
  for entry in dataset.withheld { by_reason.increment(entry.reason.code()) }

  var lines: List<Text> = [
    "read: {rows_read}",
    "train: {dataset.train.size}",
    "test: {dataset.test.size}",
    "withheld: {dataset.withheld.size}",
  ]
  for code in by_reason.keys().sorted() { lines.push("  {code}: {by_reason[code]}") }
  lines.join("\n")
}
