// Finds an entity that's in both sets. That can happen if ids' case is ignored, since a row's set
// comes from its own spelling of the id.
import ./ids { IdCase }
import ./join { Dataset }

pub data Overlap { train_line: Size, test_line: Size }

pub fn find(dataset: Dataset, id_case: IdCase) -> Overlap? {
  var test_lines = Map<Text, Size>()
  for example in dataset.test {
    key = id_case.key(example.row.entity)
    if not test_lines.has(key) { test_lines[key] = example.row.line }
  }

  for example in dataset.train {
    if test_lines.get(id_case.key(example.row.entity)) is some(test_line) {
      return Overlap { train_line: example.row.line, test_line }
    }
  }

  none
}
