// Works out the counts that a run prints, and lays them out for the terminal.
import ./config { Config }
import ./escrow { Escrow, Outcome }
import ./inputs { Row, entity_of }
import ./join { Dataset }

pub data Counts {
  rows: Int,
  train: Int,
  test: Int,
  withheld: Int,
  by_reason: Map<Text, Int>,  // the withheld rows, under their reasons' codes
  window: WindowCounts?,
}

pub data WindowCounts {
  defaulted: Int,  // the examples that had no outcome in their windows
  outcomes: Int,
  unmatched: Int,  // the outcomes that match no feature row
}

pub fn Counts.new(rows: [Row], held: Escrow, dataset: Dataset, config: Config) -> Counts {
  claim (result.window is none) == (config.window is none)
  claim if result.window is some(counted) {
    counted.defaulted == dataset.defaulted_count()
      and counted.outcomes == held.outcomes.size
      and counted.unmatched == held.outcomes.count(outcome => not is_matched(outcome, rows))
  }

  var by_reason = Map<Text, Int>()
  for entry in dataset.withheld { by_reason.increment(entry.reason.code()) }

  Counts {
    rows: rows.size,
    train: dataset.train.size,
    test: dataset.test.size,
    withheld: dataset.withheld.size,
    by_reason,
    window: if config.window is none { none } else { window_counts(rows, held, dataset) },
  }
}

fn window_counts(rows: [Row], held: Escrow, dataset: Dataset) -> WindowCounts {
  WindowCounts {
    defaulted: dataset.train.count(example => example.is_default)
      + dataset.test.count(example => example.is_default),
    outcomes: held.outcomes.size,
    unmatched: count_unmatched(rows, held),
  }
}

// With a window, these are the only sign that an id is spelled differently in the two files, since
// its rows just get the default label.
fn count_unmatched(rows: [Row], held: Escrow) -> Int {
  claim result == held.outcomes.count(outcome => not is_matched(outcome, rows))

  // A set of the rows' entities would cost much more, in a run with many rows and few outcomes.
  var unmatched = Set.of(held.outcomes.map(outcome => outcome.entity[..]))
  for i, row in rows {
    invariant every outcome in held.outcomes {
      unmatched.has(outcome.entity) == not is_matched(outcome, rows[..i])
    }

    if row.is_usable() { unmatched.swap_remove(row.entity()) }
  }

  held.outcomes.count(outcome => unmatched.has(outcome.entity))
}

pub fn Counts.summary(self) -> Text {
  var lines: List<Text> = [
    "read: {@rows}",
    "train: {@train}",
    "test: {@test}",
    "withheld: {@withheld}",
  ]
  for code in @by_reason.keys().sorted() { lines.push("  {code}: {@by_reason[code]}") }
  if @window is some(counted) {
    lines.push("defaulted: {counted.defaulted}")
    lines.push("outcomes: {counted.outcomes}")
    lines.push("  unmatched: {counted.unmatched}")
  }

  lines.join("\n")
}

// The rest defines the term that the claims use.

spec fn is_matched(outcome: Outcome, rows: [Row]) -> Bool {
  any row in rows {
    row.fits_header and row.id != "" and row.cutoff is not none and entity_of(row) == outcome.entity
  }
}
