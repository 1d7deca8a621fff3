// Decides where each feature row goes: to the training set, the test set or the report.
import ./config { Config }
import ./escrow { Escrow, Refusal }
import ./inputs { Row, entity_of }
import ./split { Side }

// A row with several of these faults gets the first.
pub type Reason =
  | wrong_cell_count
  | blank_entity
  | bad_cutoff
  | window_open
  | already_ended
  | outcome_on_edge
  | refused(Refusal)

pub fn Reason.code(self) -> Str {
  match self {
    :wrong_cell_count => "wrong_cell_count"
    :blank_entity => "blank_entity"
    :bad_cutoff => "bad_cutoff"
    :window_open => "window_open"
    :already_ended => "already_ended"
    :outcome_on_edge => "outcome_on_edge"
    :refused(refusal) => refusal.name
  }
}

pub type Example {
  pub readonly row: read Row,
  pub readonly label: Text,
  pub readonly is_default: Bool,  // true if the row had no outcome in its window
}
  claim @row.cutoff is not none

pub data Withheld { row: read Row, reason: Reason }

pub data Dataset { train: List<Example>, test: List<Example>, withheld: List<Withheld> }

type Fate = labeled(Text, is_default: Bool) | withheld(Reason)

fn fate_of(row: Row, held: Escrow, config: Config) -> Fate {
  claim match result {
    :labeled(label, is_default) =>
      is_right_label(row, held, config, label) and is_default == is_defaulted(row, held, config)
    :withheld(reason) => is_true_reason(row, held, config, reason)
  }

  claim match result {
    :labeled(_, _) => first_reason(row, held, config) is none
    :withheld(reason) => first_reason(row, held, config) == reason
  }

  if not row.fits_header { return :withheld(:wrong_cell_count) }
  if row.id.is_empty() { return :withheld(:blank_entity) }
  cutoff = row.cutoff else return :withheld(:bad_cutoff)

  entity = row.entity()
  if config.window is some(given) {
    end = given.observed_end(cutoff, config.layout.notation) else return :withheld(:window_open)
    if held.has_ended(entity, cutoff.instant) { return :withheld(:already_ended) }
    match held.presence_in(entity, cutoff.instant, end) {
      :absent => return :labeled(given.default_label, is_default: true)
      :possible => return :withheld(:outcome_on_edge)
      :certain => {}  // So the next outcome, whichever that is, is in the window.
    }
  }

  match held.release(entity, cutoff.instant) {
    :released(label) => :labeled(label, is_default: false)
    :refused(refusal) => :withheld(:refused(refusal))
  }
}

pub fn join(rows: [Row], held: Escrow, config: Config) -> Dataset {
  from rows

  // No entity is in both sets, under any of its spellings.
  claim every a in result.train, b in result.test { entity_of(a.row) != entity_of(b.row) }

  // No label but the default comes from another entity, or from at or before its row's cutoff.
  claim every example in result.train + result.test {
    is_defaulted(example.row, held, config)
      or (example.row.cutoff is some(cutoff) and any outcome in held.outcomes {
        outcome.entity == entity_of(example.row)
          and cutoff.instant < outcome.time.first
          and outcome.has_label(example.label)
      })
  }

  // Every row comes out, exactly once.
  claim result.train.size + result.test.size + result.withheld.size == rows.size
  claim every row: Row { result.copies_of(row) == rows.count(other => other == row) }

  // Nothing but the entity and the seed chooses a row's set.
  claim every example in result.train { side_for(example.row, config.seed) is :train }
  claim every example in result.test { side_for(example.row, config.seed) is :test }

  // Each label is the default or the next outcome's, whichever is due, and a row is only withheld
  // for a reason that's true.
  claim every example in result.train + result.test {
    is_right_label(example.row, held, config, example.label)
  }

  claim every entry in result.withheld { is_true_reason(entry.row, held, config, entry.reason) }

  // A row with several faults gets the first reason.
  claim every entry in result.withheld { first_reason(entry.row, held, config) == entry.reason }

  // With a window, no row is lost for want of an outcome.
  claim if config.window is not none {
    every entry in result.withheld {
      entry.reason is not (:refused(:no_outcome) | :refused(:outcome_not_after_cutoff))
    }
  }

  // Each part has just the rows that belong there, in the order that they were read.
  claim result.train.map(example => example.row) == rows_for(:train, rows, held, config)
  claim result.test.map(example => example.row) == rows_for(:test, rows, held, config)
  claim result.withheld.map(entry => entry.row)
    == rows.filter(row => first_reason(row, held, config) is not none)

  // An outcome's label isn't counted as the default, even if it's spelled the same.
  claim result.defaulted_count() == rows.count(row => is_defaulted(row, held, config))

  var dataset = Dataset { train: [], test: [], withheld: [] }
  for row in rows {
    match fate_of(row, held, config) {
      :labeled(label, is_default) => match split.side_of(row.entity(), config.seed) {
        :train => dataset.train.push(Example { row, label, is_default })
        :test => dataset.test.push(Example { row, label, is_default })
      }
      :withheld(reason) => dataset.withheld.push(Withheld { row, reason })
    }
  }

  dataset
}

// Withholding just some of the open windows would skew the labels, so no outcome has a say in it.
pub proof fn open_windows_ignore_outcomes(row: Row, one: Escrow, other: Escrow, config: Config) {
  claim (fate_of(row, one, config) is :withheld(:window_open))
    == (fate_of(row, other, config) is :withheld(:window_open))
}

// The rest defines the terms that the claims use.

pub spec fn side_for(row: Row, seed: u64) -> Side { split.side_of(row.entity(), seed) }

pub spec fn Dataset.defaulted_count(self) -> Int {
  @train.count(example => example.is_default) + @test.count(example => example.is_default)
}

spec fn Dataset.copies_of(self, row: Row) -> Int {
  @train.count(example => example.row == row)
    + @test.count(example => example.row == row)
    + @withheld.count(entry => entry.row == row)
}

pub spec fn is_right_label(row: Row, held: Escrow, config: Config, label: Str) -> Bool {
  row.fits_header
    and row.id != ""
    and row.cutoff is some(cutoff)
    and if config.window is some(given) {
      given.end_for(cutoff, config.layout.notation) is some(end)
        and end <= given.observed_until.instant
        and not held.could_have_ended(entity_of(row), cutoff.instant)
        and if held.could_have_one_in(entity_of(row), cutoff.instant, end) {
          held.surely_has_one_in(entity_of(row), cutoff.instant, end)
            and held.is_right_label(entity_of(row), cutoff.instant, label)
        } else {
          label == given.default_label
        }
    } else {
      held.is_right_label(entity_of(row), cutoff.instant, label)
    }
}

// True if the row has a window, and no outcome of its entity could be in it.
spec fn is_uneventful(row: Row, held: Escrow, config: Config) -> Bool {
  config.window is some(given)
    and row.cutoff is some(cutoff)
    and given.end_for(cutoff, config.layout.notation) is some(end)
    and not held.could_have_one_in(entity_of(row), cutoff.instant, end)
}

spec fn is_defaulted(row: Row, held: Escrow, config: Config) -> Bool {
  is_uneventful(row, held, config) and first_reason(row, held, config) is none
}

spec fn is_true_reason(row: Row, held: Escrow, config: Config, reason: Reason) -> Bool {
  match reason {
    :wrong_cell_count => not row.fits_header
    :blank_entity => row.id == ""
    :bad_cutoff => row.cutoff is none
    :window_open => config.window is some(given)
      and row.cutoff is some(cutoff)
      and given.is_open(cutoff, config.layout.notation)
    :already_ended => config.window is not none
      and row.cutoff is some(cutoff)
      and held.could_have_ended(entity_of(row), cutoff.instant)
    :outcome_on_edge => config.window is some(given)
      and row.cutoff is some(cutoff)
      and given.end_for(cutoff, config.layout.notation) is some(end)
      and held.could_have_one_in(entity_of(row), cutoff.instant, end)
      and not held.surely_has_one_in(entity_of(row), cutoff.instant, end)
    :refused(refusal) =>
      row.cutoff is some(cutoff) and held.justifies(entity_of(row), cutoff.instant, refusal)
  }
}

// The first reason that's true of the row, in the order that README.md lists them.
spec fn first_reason(row: Row, held: Escrow, config: Config) -> Reason? {
  if is_true_reason(row, held, config, :wrong_cell_count) { return :wrong_cell_count }
  if is_true_reason(row, held, config, :blank_entity) { return :blank_entity }
  cutoff = row.cutoff else return :bad_cutoff
  if is_true_reason(row, held, config, :window_open) { return :window_open }
  if is_true_reason(row, held, config, :already_ended) { return :already_ended }
  if is_uneventful(row, held, config) { return none }
  if is_true_reason(row, held, config, :outcome_on_edge) { return :outcome_on_edge }
  refusal = try held.first_refusal(entity_of(row), cutoff.instant)
  :refused(refusal)
}

// The rows that have no fault, and whose entity is on this side.
spec fn rows_for(side: Side, rows: [Row], held: Escrow, config: Config) -> [Row] {
  rows.filter(row => first_reason(row, held, config) is none and side_for(row, config.seed) == side)
}
