// Decides where each feature row goes: to the training set, the test set or the report.
import ./escrow { Escrow, Refusal }
import ./inputs { Row }
import ./split { Side }

// A row with several of these faults gets the first.
pub type Reason = wrong_cell_count | blank_entity | bad_cutoff | refused(Refusal)

pub fn Reason.code(self) -> Str {
  match self {
    :wrong_cell_count => "wrong_cell_count"
    :blank_entity => "blank_entity"
    :bad_cutoff => "bad_cutoff"
    :refused(refusal) => refusal.name
  }
}

pub type Example { pub readonly row: read Row, pub readonly label: Text }
  claim @row.cutoff is not none

pub data Withheld { row: read Row, reason: Reason }
pub data Dataset { train: List<Example>, test: List<Example>, withheld: List<Withheld> }

type Fate = labeled(Text) | withheld(Reason)

fn fate_of(row: Row, held: Escrow) -> Fate {
  claim match result {
    :labeled(label) => is_right_label(row, held, label)
    :withheld(reason) => is_true_reason(row, held, reason)
  }

  claim match result {
    :labeled(_) => first_reason(row, held) is none
    :withheld(reason) => first_reason(row, held) == reason
  }

  if not row.fits_header { return :withheld(:wrong_cell_count) }
  if row.entity.is_empty() { return :withheld(:blank_entity) }
  cutoff = row.cutoff else return :withheld(:bad_cutoff)

  match held.release(row.entity, cutoff) {
    :released(label) => :labeled(label)
    :refused(refusal) => :withheld(:refused(refusal))
  }
}

pub fn join(rows: [Row], held: Escrow, seed: u64) -> Dataset {
  // No entity is in both sets.
  claim every a in result.train, b in result.test { a.row.entity != b.row.entity }

  // No label comes from another entity, or from at or before its row's cutoff.
  claim every example in result.train + result.test {
    example.row.cutoff is some(cutoff) and any outcome in held.outcomes {
      outcome.entity == example.row.entity
        and cutoff < outcome.time.first
        and outcome.has_label(example.label)
    }
  }

  // Every row comes out, exactly once.
  claim result.train.size + result.test.size + result.withheld.size == rows.size
  claim every row: Row { result.copies_of(row) == rows.count(other => other == row) }

  // Nothing but its id and the seed chooses an entity's set.
  claim every example in result.train { split.side_of(example.row.entity, seed) is :train }
  claim every example in result.test { split.side_of(example.row.entity, seed) is :test }

  // Each label is the next outcome's, and a row is only withheld for a reason that's true.
  claim every example in result.train + result.test {
    is_right_label(example.row, held, example.label)
  }

  claim every entry in result.withheld { is_true_reason(entry.row, held, entry.reason) }

  // A row with several faults gets the first reason.
  claim every entry in result.withheld { first_reason(entry.row, held) == entry.reason }

  // Each part has just the rows that belong there, in the order that they were read.
  claim result.train.map(example => example.row) == rows_for(:train, rows, held, seed)
  claim result.test.map(example => example.row) == rows_for(:test, rows, held, seed)
  claim result.withheld.map(entry => entry.row)
    == rows.filter(row => first_reason(row, held) is not none)

  var dataset = Dataset { train: [], test: [], withheld: [] }
  for row in rows {
    match fate_of(row, held) {
      :labeled(label) => match split.side_of(row.entity, seed) {
        :train => dataset.train.push(Example { row, label })
        :test => dataset.test.push(Example { row, label })
      }
      :withheld(reason) => dataset.withheld.push(Withheld { row, reason })
    }
  }

  dataset
}

spec fn Dataset.copies_of(self, row: Row) -> Int {
  @train.count(example => example.row == row)
    + @test.count(example => example.row == row)
    + @withheld.count(entry => entry.row == row)
}

spec fn is_right_label(row: Row, held: Escrow, label: Str) -> Bool {
  row.fits_header
    and row.entity != ""
    and row.cutoff is some(cutoff)
    and held.is_right_label(row.entity, cutoff, label)
}

spec fn is_true_reason(row: Row, held: Escrow, reason: Reason) -> Bool {
  match reason {
    :wrong_cell_count => not row.fits_header
    :blank_entity => row.entity == ""
    :bad_cutoff => row.cutoff is none
    :refused(refusal) => row.cutoff is some(cutoff) and held.justifies(row.entity, cutoff, refusal)
  }
}

// The first reason that's true of the row, in the order that README.md lists them.
spec fn first_reason(row: Row, held: Escrow) -> Reason? {
  if is_true_reason(row, held, :wrong_cell_count) { return :wrong_cell_count }
  if is_true_reason(row, held, :blank_entity) { return :blank_entity }
  cutoff = row.cutoff else return :bad_cutoff
  refusal = try held.first_refusal(row.entity, cutoff)
  :refused(refusal)
}

// The rows that have no fault, and whose entity is on this side.
spec fn rows_for(side: Side, rows: [Row], held: Escrow, seed: u64) -> [Row] {
  rows.filter(row => first_reason(row, held) is none and split.side_of(row.entity, seed) == side)
}
