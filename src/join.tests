import ./inputs { Layout }

const outcomes = """
  entity,time,label
  ann,2026-03-01,yes
  cy,2026-03-01,no
  cy,2026-06-01,yes
  """

fn lines_and_labels(examples: [Example]) -> List<(Int, Text)> {
  examples.map(example => (Int(example.row.line), example.label))
}

// Seed 1 puts ann in the test set, and cy in the training set.
test "all of an entity's rows go to one set, in order, with repeats kept" {
  text = "entity,cutoff\ncy,2026-04-01\nann,2026-01-01\ncy,2026-01-01\nann,2026-01-01\n"
  features = inputs.read_features(text, Layout {})
  dataset = join(features.rows, inputs.read_outcomes(outcomes, Layout {}), 1)
  expect lines_and_labels(dataset.train) == [(2, "yes"), (4, "no")]
  expect lines_and_labels(dataset.test) == [(3, "yes"), (5, "yes")]
  expect dataset.withheld.is_empty()
}

test "a row with several faults gets just the first" {
  text = "entity,cutoff\n,soon,extra\n,soon\nbob,soon\nbob,2026-01-01\nann,2026-03-01\n"
  features = inputs.read_features(text, Layout {})
  dataset = join(features.rows, inputs.read_outcomes(outcomes, Layout {}), 1)
  expect dataset.withheld.map(entry => entry.reason) == [
    :wrong_cell_count,
    :blank_entity,
    :bad_cutoff,
    :refused(:no_outcome),
    :refused(:outcome_not_after_cutoff),
  ]
}
