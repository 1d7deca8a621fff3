// Times in these tests are small numbers.
fn outcome_within(entity: Str, first: Int, last: Int, label: Str) -> Outcome {
  Outcome(0, entity, Span { first, last }, if first < last { :date } else { :timestamp }, label)
}

fn escrow_of(outcomes: [(Str, Int, Str)]) -> Escrow {
  Escrow(outcomes.map(((entity, time, label)) => outcome_within(entity, time, time, label)))
}

test "a row gets its entity's first outcome after the cutoff, whatever their order" {
  held = escrow_of([("ann", 30, "late"), ("bob", 15, "other"), ("ann", 10, "early")])
  expect held.release("ann", 9) == :released("early")
  expect held.release("ann", 10) == :released("late")
  expect held.release("ann", 29) == :released("late")
  expect held.release("ann", 30) == :refused(:outcome_not_after_cutoff)
  expect held.release("bob", 16) == :refused(:outcome_not_after_cutoff)
}

test "an entity with no outcome doesn't get its neighbor's" {
  held = escrow_of([("ann", 10, "yes"), ("bob", 10, "no")])
  expect held.release(each("an", "Ann", "anna", "cy"), 0) == :refused(:no_outcome)
  expect escrow_of([]).release("ann", 0) == :refused(:no_outcome)
}

test "outcomes at the same time have to agree" {
  held = escrow_of([
    ("ann", 10, "yes"),
    ("ann", 10, "no"),
    ("ann", 10, "yes"),
    ("ann", 20, "no"),
    ("ann", 20, "no"),
  ])
  expect held.release("ann", 0) == :refused(:conflicting_labels)
  expect held.release("ann", 10) == :released("no")
}

test "a blank label isn't passed over for a later one" {
  held = escrow_of([("ann", 10, each("", " ")), ("ann", 20, "yes")])
  expect held.release("ann", 0) == :refused(:blank_label)
}

test "a blank label conflicts with one that isn't blank, and agrees with another blank" {
  (first, second, refusal) = each(
    ("", "yes", Refusal.conflicting_labels),
    ("yes", "", Refusal.conflicting_labels),
    ("", "", Refusal.blank_label),
  )
  held = escrow_of([("ann", 10, first), ("ann", 10, second)])
  expect held.release("ann", 0) == :refused(refusal)
}

// A world of three days, each three ticks long.
type Tick = Int where 0 <= it < 9
data Drawn { is_own: Bool, tick: Tick, is_dated: Bool, label: Answer }
type FewDrawn = List<Drawn> where it.size <= 6

table Answer | text: Str {
  yes        | "yes"
  no         | "no"
  blank      | ""
}

fn Drawn.ticks(self) -> (Int, Int) {
  if @is_dated { (@tick / 3 * 3, @tick / 3 * 3 + 2) } else { (@tick, @tick) }
}

// Lists every way to give each outcome one of the ticks that it could have come at.
fn histories(outcomes: [Drawn]) -> List<List<(Int, Answer)>> {
  var all: List<List<(Int, Answer)>> = [[]]
  for outcome in outcomes {
    (first, last) = outcome.ticks()
    var longer = List<List<(Int, Answer)>>()
    for history in all {
      for tick in first..=last { longer.push(history + [(tick, outcome.label)]) }
    }

    all = longer
  }

  all
}

fn verdict_of_every_history(own: [Drawn], cutoff: Int) -> Verdict {
  if own.is_empty() { return :refused(:no_outcome) }
  var labels = List<Answer>()
  for history in histories(own) {
    next = history.map(((tick, _)) => tick).filter(tick => cutoff < tick).min()
      else return :refused(:outcome_not_after_cutoff)
    for (tick, label) in history {
      if tick == next { labels.push_unique(label) }
    }
  }

  [label] = labels else return :refused(:conflicting_labels)
  if label is :blank { :refused(:blank_label) } else { :released(label.text) }
}

// The outcomes that aren't ann's belong to the neighbor.
fn escrow_beside(neighbor: Str, drawn: [Drawn], final_labels: [Text] = []) -> Escrow {
  outcomes = drawn.map(one => {
    (first, last) = one.ticks()
    outcome_within(if one.is_own { "ann" } else { neighbor }, first, last, one.label.text)
  })

  Escrow(outcomes, Set.of(final_labels))
}

test "a label is released just when every possible history gives it" (drawn: FewDrawn) {
  held = escrow_beside(each("al", "bob"), drawn)
  for cutoff in -1..9 {
    expect held.release("ann", cutoff)
      == verdict_of_every_history(drawn.filter(one => one.is_own), cutoff)
  }
}

test "a window has an outcome in every possible history, in some or in none" (drawn: FewDrawn) {
  held = escrow_beside(each("al", "bob"), drawn)
  all = histories(drawn.filter(one => one.is_own))
  for cutoff in -1..9 {
    for end in cutoff + 1..10 {
      count = all.count(history => history.any(((tick, _)) => cutoff < tick <= end))
      expect held.presence_in("ann", cutoff, end)
        == if count == 0 { :absent } else if count < all.size { :possible } else { :certain }
    }
  }
}

test "a date on the cutoff's day could be in the window, though timestamps are sorted after it" {
  held = Escrow([
    outcome_within("ann", 0, 9, "dated"),
    outcome_within("ann", 1, 1, "timed"),
    outcome_within("ann", 2, 2, "timed"),
  ])
  expect held.presence_in("ann", 8, 30) == :possible
  expect held.presence_in("ann", 9, 30) == :absent
}

test "an entity has ended if a final label has come in any possible history" (drawn: FewDrawn) {
  finals: List<Answer> = each([], [:no], [:no, :yes])
  held = escrow_beside(each("al", "bob"), drawn, finals.map(label => label.text))
  all = histories(drawn.filter(one => one.is_own))
  for cutoff in -1..9 {
    expect held.has_ended("ann", cutoff)
      == all.any(history => history.any(((tick, label)) => tick <= cutoff and finals.has(label)))
  }
}
