// States the spec's four rules, that no label is a guess, and what a window allows, on the cells of
// the input and output files, as a user would check them. Then it proves that the steps of a run
// keep them. None of it is built into the program.
import ./config { Config }
import ./escrow { Escrow, Outcome }
import ./inputs { Features, Layout, cell_called, entity_of, table_in, trimmed }
import ./join { Dataset, Example }
import ./outputs { example_table, file_of, report_table }
import ./split { Side }
import ./times { Span }
import ./window { Window }

// True if the rules hold of the files that are written for this header and dataset.
pub spec fn are_kept(
  features_file: [u8],
  outcomes_file: [u8],
  config: Config,
  header: [Text],
  dataset: Dataset,
) -> Bool {
  (layout, seed, window) = (config.layout, config.seed, config.window)
  (features, outcomes) = (table_of(features_file), table_of(outcomes_file))
  train = written_set(header, dataset.train)
  tested = written_set(header, dataset.test)
  report = table_of(file_of(report_table(dataset.withheld)))

  share_no_entity(train, tested, layout)
    and has_right_labels(train, features, outcomes, layout, window)
    and has_right_labels(tested, features, outcomes, layout, window)
    and train.rows.size + tested.rows.size + report.rows.size == features.rows.size
    and is_all_on(:train, train, layout, seed)
    and is_all_on(:test, tested, layout, seed)
}

// The rows of a CSV file, as the bytes of their cells.
spec data Table { header: List<List<u8>>, rows: List<List<List<u8>>> }

spec fn table_of(file: [u8]) -> Table {
  all = table_in(file)
  if all.size == 0 {
    Table { header: [], rows: [] }
  } else {
    Table { header: all[0], rows: all[1..] }
  }
}

spec fn written_set(header: [Text], examples: [Example]) -> Table {
  table_of(file_of(example_table(header, examples)))
}

// A row's id, time or label, in the column with this name.
spec fn Table.value(self, row: [List<u8>], column: Str) -> [u8] {
  trimmed(cell_called(column, @header, row))
}

// Whose row it is. With --ignore-id-case, that's the same for each spelling of the id.
spec fn Table.entity(self, row: [List<u8>], layout: Layout) -> [u8] {
  layout.id_case.key_of(@value(row, layout.entity))
}

spec fn share_no_entity(train: Table, tested: Table, layout: Layout) -> Bool {
  every a in train.rows, b in tested.rows { train.entity(a, layout) != tested.entity(b, layout) }
}

spec fn has_right_labels(
  set: Table,
  features: Table,
  outcomes: Table,
  layout: Layout,
  window: Window?,
) -> Bool {
  set.header == features.header + [layout.label.bytes] and every row in set.rows {
    is_rightly_labeled(set, row, features, outcomes, layout, window)
  }
}

spec fn is_rightly_labeled(
  set: Table,
  row: [List<u8>],
  features: Table,
  outcomes: Table,
  layout: Layout,
  window: Window?,
) -> Bool {
  has_next_label = is_safely_labeled(set, row, features, outcomes, layout)
    and is_unguessed(set, row, outcomes, layout)
  given = window else return has_next_label

  entity = set.entity(row, layout)
  times.cutoff_of(set.value(row, layout.cutoff), layout.notation) is some(cutoff)
    and given.end_for(cutoff, layout.notation) is some(end)
    and end <= given.observed_until.instant
    and not could_have_ended(entity, cutoff.instant, given.final_labels, outcomes, layout)
    and if could_have_one_in(entity, cutoff.instant, end, outcomes, layout) {
      has_next_label and surely_has_one_in(entity, cutoff.instant, end, outcomes, layout)
    } else {
      any feature in features.rows { row == feature + [given.default_label.bytes] }
    }
}

spec fn could_have_ended(
  entity: [u8],
  cutoff: Int,
  final_labels: Set<Text>,
  outcomes: Table,
  layout: Layout,
) -> Bool {
  any outcome in outcomes.rows, label in final_labels {
    outcomes.time_for(entity, outcome, layout) is some(time)
      and time.first <= cutoff
      and outcomes.value(outcome, layout.label) == label
  }
}

spec fn could_have_one_in(
  entity: [u8],
  cutoff: Int,
  end: Int,
  outcomes: Table,
  layout: Layout,
) -> Bool {
  any outcome in outcomes.rows {
    outcomes.time_for(entity, outcome, layout) is some(time)
      and cutoff < time.last
      and time.first <= end
  }
}

spec fn surely_has_one_in(
  entity: [u8],
  cutoff: Int,
  end: Int,
  outcomes: Table,
  layout: Layout,
) -> Bool {
  any outcome in outcomes.rows {
    outcomes.time_for(entity, outcome, layout) is some(time)
      and cutoff < time.first
      and time.last <= end
  }
}

// An outcome's time, or none if the outcome is another entity's.
spec fn Table.time_for(self, entity: [u8], outcome: [List<u8>], layout: Layout) -> Span? {
  if @entity(outcome, layout) != entity { return none }
  times.span_of(@value(outcome, layout.time), layout.notation)
}

// True if the row is a feature row, followed by the label of an outcome of the same entity whose
// time is after the row's cutoff.
spec fn is_safely_labeled(
  set: Table,
  row: [List<u8>],
  features: Table,
  outcomes: Table,
  layout: Layout,
) -> Bool {
  row.size == set.header.size and any feature in features.rows, outcome in outcomes.rows {
    row == feature + [outcomes.value(outcome, layout.label)]
      and set.entity(row, layout) == outcomes.entity(outcome, layout)
      and times.is_surely_before(
        set.value(row, layout.cutoff),
        outcomes.value(outcome, layout.time),
        layout.notation,
      )
  }
}

spec fn is_unguessed(set: Table, row: [List<u8>], outcomes: Table, layout: Layout) -> Bool {
  (entity, cutoff) = (set.entity(row, layout), set.value(row, layout.cutoff))
  row.last() is some(label) and is_only_possible_label(label, entity, cutoff, outcomes, layout)
}

// True if each of the entity's outcomes has this label, or can't be the first after the cutoff.
spec fn is_only_possible_label(
  label: [u8],
  entity: [u8],
  cutoff: [u8],
  outcomes: Table,
  layout: Layout,
) -> Bool {
  every outcome in outcomes.rows {
    outcomes.entity(outcome, layout) != entity
      or outcomes.value(outcome, layout.label) == label
      or is_never_next(outcomes.value(outcome, layout.time), entity, cutoff, outcomes, layout)
  }
}

// True if the time is surely past at the cutoff, or one of the entity's outcomes is surely between.
spec fn is_never_next(
  time: [u8],
  entity: [u8],
  cutoff: [u8],
  outcomes: Table,
  layout: Layout,
) -> Bool {
  times.is_surely_past(time, cutoff, layout.notation) or any other in outcomes.rows {
    outcomes.entity(other, layout) == entity
      and times.is_surely_before(cutoff, outcomes.value(other, layout.time), layout.notation)
      and times.is_surely_before(outcomes.value(other, layout.time), time, layout.notation)
  }
}

spec fn is_all_on(side: Side, set: Table, layout: Layout, seed: u64) -> Bool {
  every row in set.rows {
    any key: Text {
      key == set.entity(row, layout) and split.side_of(key, seed) == side
    }
  }
}

// The rest is the proof.

pub proof fn follow_from_the_join(input: Features, held: Escrow, config: Config, dataset: Dataset) {
  require every example in dataset.train { is_joined(example, :train, input, held, config) }
  require every example in dataset.test { is_joined(example, :test, input, held, config) }
  require dataset.train.size + dataset.test.size + dataset.withheld.size == input.rows.size
  claim every features: Text, outcomes: Text {
    if were_read(features, outcomes, input, held, config) {
      are_kept(features, outcomes, config, input.header + [config.layout.label], dataset)
    }
  } by {
    set_keeps_rules(features, outcomes, input, held, config, :train, dataset.train)
    set_keeps_rules(features, outcomes, input, held, config, :test, dataset.test)
    outputs.file_reads_back(report_table(dataset.withheld))
  }
}

spec fn were_read(
  features: [u8],
  outcomes: [u8],
  input: Features,
  held: Escrow,
  config: Config,
) -> Bool {
  input.is_read_from(table_in(features), config.layout)
    and inputs.are_outcomes_of(held.outcomes, table_in(outcomes), config.layout)
    and held.final_labels == config.final_labels()
}

// What the proof needs from the join's claims.
spec fn is_joined(
  example: Example,
  side: Side,
  input: Features,
  held: Escrow,
  config: Config,
) -> Bool {
  row = example.row
  (any other in input.rows { other == row })
    and join.side_for(row, config.seed) == side
    and join.is_right_label(row, held, config, example.label)
}

spec fn has_later_outcome(example: Example, held: Escrow) -> Bool {
  example.row.cutoff is some(cutoff) and any outcome in held.outcomes {
    outcome.entity == entity_of(example.row)
      and cutoff.instant < outcome.time.first
      and outcome.has_label(example.label)
  }
}

proof fn set_keeps_rules(
  features: [u8],
  outcomes: [u8],
  input: Features,
  held: Escrow,
  config: Config,
  side: Side,
  examples: [Example],
) {
  require were_read(features, outcomes, input, held, config)
  require every example in examples { is_joined(example, side, input, held, config) }

  spec layout = config.layout
  spec set = written_set(input.header + [layout.label], examples)
  claim set.rows.size == examples.size
  claim every i, row in set.rows { set.entity(row, layout) == entity_of(examples[i].row) }
  claim is_all_on(side, set, layout, config.seed)
  claim has_right_labels(set, table_of(features), table_of(outcomes), layout, config.window)

  set_reads_back(input.header + [layout.label], examples)
  prove every i, row in set.rows {
    set.entity(row, layout) == entity_of(examples[i].row)
      and is_rightly_labeled(
        set,
        row,
        table_of(features),
        table_of(outcomes),
        layout,
        config.window,
      )
  } by {
    row_keeps_rules(features, outcomes, input, held, config, side, examples[i], set, row)
  }
}

proof fn set_reads_back(header: [Text], examples: [Example]) {
  require header.size > 0

  spec set = written_set(header, examples)
  claim inputs.is_same_row(header, set.header) and set.rows.size == examples.size
  claim every i, example in examples {
    inputs.is_same_row(example.row.cells + [example.label], set.rows[i])
  }

  outputs.file_reads_back(example_table(header, examples))
}

proof fn row_keeps_rules(
  features: [u8],
  outcomes: [u8],
  input: Features,
  held: Escrow,
  config: Config,
  side: Side,
  example: Example,
  set: Table,
  row: [List<u8>],
) {
  require were_read(features, outcomes, input, held, config),
    is_joined(example, side, input, held, config)
  require set.header == table_of(features).header + [config.layout.label.bytes]
  require inputs.is_same_row(example.row.cells + [example.label], row)

  spec layout = config.layout
  claim set.entity(row, layout) == entity_of(example.row)
  claim is_rightly_labeled(set, row, table_of(features), table_of(outcomes), layout, config.window)

  spec given = table_of(features)
  spec feature = row[..row.size - 1]
  prove any other in given.rows { example.row.is_read_from(given.header, other, layout) }
  prove any other in given.rows { other == feature }
  prove example.row.is_read_from(given.header, feature, layout)
  prove row == feature + [example.label.bytes]
  prove set.entity(row, layout) == entity_of(example.row)
  prove set.value(row, layout.cutoff) == example.row.cutoff_text

  cutoff = example.row.cutoff else return
  if held.is_right_label(entity_of(example.row), cutoff.instant, example.label) {
    outcome_is_in_file(example, held, table_in(outcomes), layout)
    file_has_no_rival(example, held, outcomes, layout)
    prove is_safely_labeled(set, row, given, table_of(outcomes), layout)
    prove is_unguessed(set, row, table_of(outcomes), layout)
  }

  if config.window?.end_for(cutoff, layout.notation) is some(end) {
    file_agrees_on_window(entity_of(example.row), cutoff.instant, end, held, outcomes, layout)
  }
}

proof fn file_agrees_on_window(
  entity: [u8],
  cutoff: Int,
  end: Int,
  held: Escrow,
  outcomes: [u8],
  layout: Layout,
) {
  require inputs.are_outcomes_of(held.outcomes, table_in(outcomes), layout)

  spec given = table_of(outcomes)
  claim held.could_have_ended(entity, cutoff)
    == could_have_ended(entity, cutoff, held.final_labels, given, layout)
  claim held.could_have_one_in(entity, cutoff, end)
    == could_have_one_in(entity, cutoff, end, given, layout)
  claim held.surely_has_one_in(entity, cutoff, end)
    == surely_has_one_in(entity, cutoff, end, given, layout)

  prove every outcome in held.outcomes {
    any cells in given.rows { is_same_outcome(outcome, given, cells, layout) }
  }

  prove every cells in given.rows {
    any outcome in held.outcomes { is_same_outcome(outcome, given, cells, layout) }
  }
}

spec fn is_same_outcome(outcome: Outcome, given: Table, cells: [List<u8>], layout: Layout) -> Bool {
  given.entity(cells, layout) == outcome.entity
    and times.span_of(given.value(cells, layout.time), layout.notation) == outcome.time
    and outcome.has_label(given.value(cells, layout.label))
}

proof fn outcome_is_in_file(
  example: Example,
  held: Escrow,
  table: [List<List<u8>>],
  layout: Layout,
) {
  require inputs.are_outcomes_of(held.outcomes, table, layout), has_later_outcome(example, held)
  require example.row.cutoff == times.cutoff_of(example.row.cutoff_text, layout.notation)
  claim any i in 1..table.size {
    trimmed(cell_called(layout.label, table[0], table[i])) == example.label
      and layout.id_case.key_of(trimmed(cell_called(layout.entity, table[0], table[i])))
        == entity_of(example.row)
      and times.is_surely_before(
        example.row.cutoff_text,
        trimmed(cell_called(layout.time, table[0], table[i])),
        layout.notation,
      )
  }
}

proof fn file_has_no_rival(example: Example, held: Escrow, outcomes: [u8], layout: Layout) {
  require inputs.are_outcomes_of(held.outcomes, table_in(outcomes), layout)
  require example.row.cutoff == times.cutoff_of(example.row.cutoff_text, layout.notation)
  require example.row.cutoff is some(cutoff)
    and held.is_right_label(entity_of(example.row), cutoff.instant, example.label)
  claim is_only_possible_label(
    example.label,
    entity_of(example.row),
    example.row.cutoff_text,
    table_of(outcomes),
    layout,
  )

  spec given = table_of(outcomes)
  spec entity = entity_of(example.row)
  spec cutoff_text = example.row.cutoff_text
  prove every cells in given.rows {
    given.entity(cells, layout) != entity
      or given.value(cells, layout.label) == example.label
      or is_never_next(given.value(cells, layout.time), entity, cutoff_text, given, layout)
  } by {
    if held.outcomes.first_where(
      outcome => inputs.is_outcome_of(outcome, given.header, cells, layout)
    ) is some(outcome) {
      file_rules_out(outcome, given.value(cells, layout.time), cutoff_text, held, outcomes, layout)
    }
  }
}

// The file shows why an outcome can't be next.
proof fn file_rules_out(
  outcome: Outcome,
  time: [u8],
  cutoff_text: [u8],
  held: Escrow,
  outcomes: [u8],
  layout: Layout,
) {
  require inputs.are_outcomes_of(held.outcomes, table_in(outcomes), layout)
  require times.span_of(time, layout.notation) == outcome.time
  claim if times.span_of(cutoff_text, layout.notation) is some(cutoff) {
    held.could_be_next(outcome, outcome.entity, cutoff.last)
      or is_never_next(time, outcome.entity, cutoff_text, table_of(outcomes), layout)
  }

  spec given = table_of(outcomes)
  prove every other in held.outcomes {
    any cells in given.rows { inputs.is_outcome_of(other, given.header, cells, layout) }
  }
}
