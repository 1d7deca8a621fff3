// Times in these tests are small numbers.
fn escrow_of(outcomes: [(Str, Int, Str)]) -> Escrow {
  Escrow(
    outcomes.map(
      ((entity, time, label)) => Outcome(0, entity, Span { first: time, last: time }, label)
    )
  )
}

test "a row gets its entity's first outcome after the cutoff, whatever their order" {
  held = escrow_of([("ann", 30, "late"), ("bob", 15, "other"), ("ann", 10, "early")])
  expect held.release("ann", 9) == :released("early")
  expect held.release("ann", 10) == :released("late")
  expect held.release("ann", 29) == :released("late")
  expect held.release("ann", 30) == :refused(:outcome_not_after_cutoff)
  expect held.release("bob", 16) == :refused(:outcome_not_after_cutoff)
}

test "an entity with no outcome doesn't get its neighbor's" {
  held = escrow_of([("ann", 10, "yes"), ("bob", 10, "no")])
  expect held.release(each("an", "Ann", "anna", "cy"), 0) == :refused(:no_outcome)
  expect escrow_of([]).release("ann", 0) == :refused(:no_outcome)
}

test "outcomes at the same time have to agree" {
  held = escrow_of([
    ("ann", 10, "yes"),
    ("ann", 10, "no"),
    ("ann", 10, "yes"),
    ("ann", 20, "no"),
    ("ann", 20, "no"),
  ])
  expect held.release("ann", 0) == :refused(:conflicting_labels)
  expect held.release("ann", 10) == :released("no")
}

test "a blank label isn't passed over for a later one" {
  held = escrow_of([("ann", 10, each("", " ")), ("ann", 20, "yes")])
  expect held.release("ann", 0) == :refused(:blank_label)
}

test "a blank label beside a different one is a conflict" {
  held = escrow_of([("ann", 10, each("", " ")), ("ann", 10, each("\t", "yes"))])
  expect held.release("ann", 0) == :refused(:conflicting_labels)
}
