// Compares whole runs with a simple model, on generated inputs.
import server/scenarios { CommandResult, read_file, run_command, write_file }
import ../main {
  Padding, command, future_failure, padded, set_clock, success, window_command, window_success,
  with_tool,
}

// The model's world is small, so that entities and times often collide. `in_test` is for seed 1.
// `lowercase` is who the id names with --ignore-id-case.
table Entity  | cell: Str | id: Str | lowercase: Str | in_test: Bool {
  ann         | "ann"     | "ann"   | "ann"          | true
  padded_ann  | " ann "   | "ann"   | "ann"          | true
  capital_ann | "Ann"     | "Ann"   | "ann"          | false
  cy          | "cy"      | "cy"    | "cy"           | false
  capital_cy  | "CY"      | "CY"    | "cy"           | false
  zoe         | "zoë"     | "zoë"   | "zoë"          | false
}

// Who the id names in a run.
fn Entity.person(self, ignores_case: Bool) -> Entity {
  id = if ignores_case { @lowercase } else { @id }
  Entity.all.first_where(other => other.id == id) else panic("a listed id")
}

// `first` and `last` are the earliest and the latest instant that the cell could mean. They count
// two for each hour since March began, and an odd number is an hour's last nanosecond.
table When   | cell: Str                   | first: Int  | last: Int {
  eve        | "2026-02-28"                | -48         | -1
  day        | "2026-03-01"                | 0           | 47
  midnight   | "2026-03-01T00:00:00Z"      | 0           | 0
  morning    | "2026-03-01T12:00:00+02:00" | 20          | 20
  noon       | "2026-03-01T07:00:00-05:00" | 24          | 24
  april      | "2026-04-01"                | 1488        | 1535
  far_future | "9999-12-31"                | 139_794_384 | 139_794_431
}

// The tests set the clock to this time, which is also given in `When`'s units.
const now_text = "2026-05-01T00:00:00Z"
const now = 2928

table Length | cell: Str | hours: Int {
  two_hours  | "2h"      | 2
  ten_hours  | "10h"     | 10
  one_day    | "1d"      | 24
}

data ModelWindow { length: Length, observed_until: When, endings: FewEndings }
data Ending { label: Label, padding: (Padding, Padding) } where label is not :blank
type FewEndings = List<Ending> where it.size <= 3

table Label | text: Str     | cell: Str {
  yes       | "yes"         | "yes"
  quoted    | `no, "never"` | `"no, ""never"""`
  blank     | ""            | ""
}

type FeatureLine = valid(Entity, When) | extra_cell | no_entity | no_cutoff
data OutcomeLine { entity: Entity, when: When, label: Label, padding: (Padding, Padding) }

data Run {
  rows: List<FeatureLine>,
  known: List<OutcomeLine>,
  within: ModelWindow? = none,
  ignores_case: Bool = false,
}

// How a run ends, and the files that it leaves.
data Effects {
  ending: CommandResult,
  train: Text? = none,
  test: Text? = none,
  report: Text? = none,
}

test "all three files match a simple model" (rows: List<FeatureLine>, known: List<OutcomeLine>)
    with scenarios {
  expect_as_modeled(Run { rows, known })
}

test "with a window, all three files match a simple model" (
  rows: List<FeatureLine>,
  known: List<OutcomeLine>,
  within: ModelWindow,
) with scenarios {
  expect_as_modeled(Run { rows, known, within })
}

test "with --ignore-id-case, a run matches a simple model" (
  rows: List<FeatureLine>,
  known: List<OutcomeLine>,
  within: ModelWindow?,
) with scenarios {
  expect_as_modeled(Run { rows, known, within, ignores_case: true })
}

fn expect_as_modeled(run: Run) {
  with_tool(() => { expect real_effects(run) == model_effects(run) })
}

// These run the real program.

fn real_effects(run: Run) -> Effects {
  var features = "n,cutoff,entity\n"
  for n, row in run.rows { features.add("{row.record(n)}\n") }
  write_file("features", features)
  write_file("outcomes", "entity,time,label\n" + run.known.map(one => one.text()).join(""))
  set_clock(now_text)

  flag = if run.ignores_case { "--ignore-id-case" } else { "" }
  ending = run_command("{run.within?.command() else command} --date-zone UTC {flag}")
  Effects {
    ending,
    train: read_file("out/train.csv"),
    test: read_file("out/test.csv"),
    report: read_file("out/withheld.csv"),
  }
}

fn FeatureLine.record(self, n: Int) -> Text {
  match self {
    :valid(entity, cutoff) => "{n},{cutoff.cell},{entity.cell}"
    :extra_cell => "{n},2026-01-01,ann,0"
    :no_entity => "{n},2026-01-01, "
    :no_cutoff => "{n},,cy"
  }
}

fn OutcomeLine.text(self) -> Text {
  label = padded(@label.text, @padding).replace(`"`, `""`)
  "{@entity.cell},{@when.cell},\"{label}\"\n"
}

fn ModelWindow.command(self) -> Text {
  endings = @endings.map(ending => " --final-label '{padded(ending.label.text, ending.padding)}'")
  window_command(@length.cell, @observed_until.cell, "nothing") + endings.join("")
}

// The rest is the model.

fn model_effects(run: Run) -> Effects {
  if run.within is some(given) and given.observed_until.last > now {
    return Effects { ending: future_failure(given.observed_until.cell) }
  }

  var train = "n,cutoff,entity,label\n", tested = "n,cutoff,entity,label\n"
  var report = "line,entity,cutoff,reason\n"
  for n, row in run.rows {
    edit set = if run.is_in_test(row) { tested } else { train }
    match run.answer(row) {
      :label(label) => set.add("{row.record(n)},{label.cell}\n")
      :defaulted => set.add("{row.record(n)},nothing\n")
      :reason(reason) => report.add("{n + 2},{row.id_and_cutoff()},{reason}\n")
    }
  }

  Effects { ending: model_counts(run), train, test: tested, report }
}

fn model_counts(run: Run) -> CommandResult {
  answers = run.rows.map(row => run.answer(row))
  reasons = answers.filter_map(answer => if answer is :reason(reason) { reason } else { none })
  codes = Set.of(reasons).keys().sorted()
  withheld = codes.map(code => (code[..], reasons.count(reason => reason == code)))
  tested = run.rows.count(row => run.is_in_test(row) and run.answer(row) is not :reason(_))
  train = run.rows.size - reasons.size - tested
  if run.within is none { return success(train, tested, withheld) }

  defaulted = answers.count(answer => answer is :defaulted)
  unmatched = run.known.count(one => not run.rows.any(row => run.is_outcome_for(row, one)))
  window_success(train, tested, withheld, defaulted, run.known.size, unmatched)
}

// What the report says of a row.
fn FeatureLine.id_and_cutoff(self) -> Text {
  match self {
    :valid(entity, cutoff) => "{entity.id},{cutoff.cell}"
    :extra_cell => "ann,2026-01-01"
    :no_entity => ",2026-01-01"
    :no_cutoff => "cy,"
  }
}

fn Run.is_in_test(self, row: FeatureLine) -> Bool {
  row is :valid(entity, _) and entity.person(@ignores_case).in_test
}

fn Run.is_outcome_for(self, row: FeatureLine, outcome: OutcomeLine) -> Bool {
  row is :valid(entity, _) and entity.person(@ignores_case) == outcome.entity.person(@ignores_case)
}

type Answer = label(Label) | defaulted | reason(Text)

fn Run.answer(self, row: FeatureLine) -> Answer {
  match row {
    :valid(_, cutoff) =>
      model_answer(cutoff, @known.filter(one => @is_outcome_for(row, one)), @within)
    :extra_cell => :reason("wrong_cell_count")
    :no_entity => :reason("blank_entity")
    :no_cutoff => :reason("bad_cutoff")
  }
}

fn model_answer(cutoff: When, own: [OutcomeLine], within: ModelWindow?) -> Answer {
  if within is some(given) and window_answer(given, cutoff, own) is some(answer) { return answer }
  if own.is_empty() { return :reason("no_outcome") }
  later = own.filter(outcome => cutoff.last < outcome.when.first)
  next = later.min_by(outcome => outcome.when.last) else return :reason("outcome_not_after_cutoff")
  rivals = own.filter(other => cutoff.last < other.when.last and other.when.first <= next.when.last)
  if rivals.any(other => other.label != next.label) { return :reason("conflicting_labels") }

  if next.label is :blank { :reason("blank_label") } else { :label(next.label) }
}

// Returns none if the row is left to its next outcome.
fn window_answer(given: ModelWindow, cutoff: When, own: [OutcomeLine]) -> Answer? {
  (start, end) = (cutoff.last + 1, cutoff.last + 2 * given.length.hours)
  if end > given.observed_until.last { return :reason("window_open") }
  final_labels = given.endings.map(ending => ending.label)
  if own.any(one => final_labels.has(one.label) and one.when.first < start) {
    return :reason("already_ended")
  }

  if own.all(one => one.when.last < start or end < one.when.first) { return :defaulted }
  if own.any(one => start <= one.when.first and one.when.last <= end) { return none }
  :reason("outcome_on_edge")
}
