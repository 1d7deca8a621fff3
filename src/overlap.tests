import ./inputs { Layout }

// Seed 1 puts ann, anN and bob in the test set, and Ann, ANN, Bob, cy and Cy in the training set.
fn overlap_of(spellings: [Str]) -> Overlap? {
  layout = Layout { id_case: :ignored }
  rows = spellings.map(id => "{id},2026-01-01\n").join("")
  features = inputs.read_features("entity,cutoff\n{rows}", layout)
  held = inputs.read_outcomes(
    "entity,time,label\nann,2026-02-01,1\nbob,2026-02-01,1\ncy,2026-02-01,1\n",
    layout,
  )
  find(join.join(features.rows, held, 1), :ignored)
}

test "an overlap has the first training row, and the first test row of its entity" {
  expect overlap_of(["ann", "Ann"]) == Overlap { train_line: 3, test_line: 2 }
  expect overlap_of(["cy", "ANN", "bob", "Bob", "anN", "ann", "Ann"])
    == Overlap { train_line: 3, test_line: 6 }
}

test "spellings that go to the same set don't overlap" {
  expect overlap_of([]) is none
  expect overlap_of(["cy", "Cy", "ann", "anN", "Bob"]) is none
}
