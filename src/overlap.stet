// Finds an entity that's in both sets. That can happen if ids' case is ignored, since a row's set
// comes from its own spelling of the id.
import ./ids { IdCase }
import ./join { Dataset, Example }

pub data Overlap { train_line: Size, test_line: Size }

pub fn find(dataset: Dataset, id_case: IdCase) -> Overlap? {
  claim (result is none) == are_apart(dataset, id_case)
  claim if result is some(found) {
    any a in dataset.train, b in dataset.test {
      a.row.line == found.train_line
        and b.row.line == found.test_line
        and is_one_entity(a, b, id_case)
    }
  }

  var test_lines = Map<Text, Size>()
  for i, example in dataset.test {
    invariant every b in dataset.test[..i] { test_lines.has(id_case.key(b.row.entity)) }
    invariant every key, line in test_lines {
      any b in dataset.test { b.row.line == line and id_case.key_of(b.row.entity) == key }
    }

    key = id_case.key(example.row.entity)
    if not test_lines.has(key) { test_lines[key] = example.row.line }
  }

  for example in dataset.train {
    if test_lines.get(id_case.key(example.row.entity)) is some(test_line) {
      return Overlap { train_line: example.row.line, test_line }
    }
  }

  none
}

// The rest defines the terms that the claims use.

pub spec fn are_apart(dataset: Dataset, id_case: IdCase) -> Bool {
  every a in dataset.train, b in dataset.test { not is_one_entity(a, b, id_case) }
}

spec fn is_one_entity(a: Example, b: Example, id_case: IdCase) -> Bool {
  id_case.key_of(a.row.entity) == id_case.key_of(b.row.entity)
}
