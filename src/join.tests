import ./inputs { Layout }
import ./times { Notation }
import ./window { Window }

const plain = Config { layout: Layout {}, seed: 1 }

const outcomes = """
  entity,time,label
  ann,2026-03-01,yes
  cy,2026-03-01,no
  cy,2026-06-01,yes
  """

fn lines_and_labels(examples: [Example]) -> List<(Int, Text)> {
  examples.map(example => (Int(example.row.line), example.label))
}

fn defaulted_lines(dataset: Dataset) -> List<Int> {
  examples = dataset.train + dataset.test
  examples.filter(example => example.is_default).map(example => Int(example.row.line))
}

// Seed 1 puts ann in the test set, and cy in the training set.
test "all of an entity's rows go to one set, in order, with repeats kept" {
  text = "entity,cutoff\ncy,2026-04-01\nann,2026-01-01\ncy,2026-01-01\nann,2026-01-01\n"
  features = inputs.read_features(text, Layout {})
  dataset = join(features.rows, inputs.read_outcomes(outcomes, Layout {}), plain)
  expect lines_and_labels(dataset.train) == [(2, "yes"), (4, "no")]
  expect lines_and_labels(dataset.test) == [(3, "yes"), (5, "yes")]
  expect dataset.withheld.is_empty()
}

test "a row with several faults gets just the first" {
  text = "entity,cutoff\n,soon,extra\n,soon\nbob,soon\nbob,2026-01-01\nann,2026-03-01\n"
  features = inputs.read_features(text, Layout {})
  dataset = join(features.rows, inputs.read_outcomes(outcomes, Layout {}), plain)
  expect dataset.withheld.map(entry => entry.reason) == [
    :wrong_cell_count,
    :blank_entity,
    :bad_cutoff,
    :refused(:no_outcome),
    :refused(:outcome_not_after_cutoff),
  ]
}

// Joins the rows with a window of 30 days, and outcomes that are complete to the end of June.
fn join_within_30_days(rows: [Row], outcomes_file: Str) -> Dataset {
  window = Window {
    horizon: :days(30),
    observed_until: times.read_cutoff("2026-06-30", Notation {}) else panic("a valid date"),
    default_label: "no",
  }

  join(rows, inputs.read_outcomes(outcomes_file, Layout {}), Config { ..plain, window })
}

test "a row gets the default label unless its entity has an outcome in its window" {
  text = """
    entity,cutoff
    cy,2026-01-29
    cy,2026-01-30
    cy,2026-03-01
    cy,2026-05-31
    ann,2026-03-01
    zoë,2026-03-01
    """
  features = inputs.read_features(text, Layout {})
  dataset = join_within_30_days(features.rows, outcomes)
  expect lines_and_labels(dataset.train) == [(2, "no"), (3, "no"), (4, "no"), (5, "yes"), (7, "no")]
  expect lines_and_labels(dataset.test) == [(6, "no")]
  expect dataset.withheld.is_empty()

  // Line 3's label is its outcome's.
  expect defaulted_lines(dataset) == [2, 4, 7, 6]
}

test "an open window withholds its row, whether or not an outcome has come in it" {
  features = inputs.read_features("entity,cutoff\ncy,2026-06-01\n", Layout {})
  outcome =
    each("", "cy,2026-05-01,yes", "cy,2026-06-02,yes", "cy,2026-07-01,yes", "cy,2026-06-02,")
  dataset = join_within_30_days(features.rows, "entity,time,label\n{outcome}")
  expect dataset.withheld.map(entry => entry.reason) == [:window_open]
    and defaulted_lines(dataset).is_empty()
}

test "a date on either edge of a window withholds its row, whatever the labels" {
  features = inputs.read_features("entity,cutoff\ncy,2026-03-01T10:00:00Z\n", Layout {})
  outcome = "cy,{each("2026-03-01", "2026-03-31")},{each("yes", "no", "")}"
  dataset = join_within_30_days(features.rows, "entity,time,label\n{outcome}\ncy,2026-04-01,yes")
  expect dataset.withheld.map(entry => entry.reason) == [:outcome_on_edge]
}

test "if case is ignored, a row has the outcomes of every spelling, and keeps its own" {
  layout = Layout { id_case: :ignored }
  features = inputs.read_features("entity,cutoff\nCy,2026-01-01\ncy,2026-04-01\n", layout)
  held = inputs.read_outcomes("entity,time,label\nCy,2026-06-01,late\nCY,2026-03-01,Soon\n", layout)
  dataset = join(features.rows, held, Config { ..plain, layout })
  expect lines_and_labels(dataset.train) == [(2, "Soon"), (3, "late")]
  expect dataset.train.map(example => example.row.id) == ["Cy", "cy"]
  expect dataset.train.map(example => example.row.entity()) == ["cy", "cy"]
}
