// Holds the outcomes apart from the feature rows. Each label is sealed, and `Escrow.release` is the
// only way for one to leave this module.
import ./times { Form, Instant, Span }

sealed Sealed

pub type Outcome {
  pub readonly line: Size,
  pub readonly entity: Text,  // the key of its id, as `Row.entity` is
  pub readonly time: Span,
  pub readonly form: Form,  // how its time was written
  label: Sealed<Text>,
  is_blank: Bool,
}
  claim @is_blank == @opened().is_blank()

pub fn Outcome.new(
  line: Size,
  take entity: Text,
  time: Span,
  form: Form,
  take label: Text,
) -> Outcome {
  claim result.entity == old entity and result.time == time and result.has_label(old label)
  claim result.form == form

  Outcome { line, entity, time, form, is_blank: label.is_blank(), label: Sealed(label) }
}

fn Outcome.opened(self) -> Str { (reveal @label)[..] }

fn Outcome.sort_key(self) -> (Str, Instant) { (@entity[..], @time.first) }

// The outcomes are sorted by entity, and then by the first instant that they could have come at.
// Each of the four private lists has an item for each outcome, so a row needs no scan of its
// entity's. In their comments, "so far" is the outcome and the earlier ones of its entity.
pub type Escrow {
  pub readonly outcomes: List<Outcome>,
  pub readonly final_labels: Set<Text>,  // the window's, which `had_final` was worked out from
  // The time by which the outcome, or a later one of its entity, has surely come.
  deadlines: List<Instant>,
  // The position of the outcome so far that could come last.
  latest: List<Int>,
  // The last time at which two outcomes so far with different labels could both still come, or none
  // if they all agree.
  disputed_until: List<Instant?>,
  // Whether an outcome so far has a final label.
  had_final: List<Bool>,
}
  claim is_sorted(@outcomes)
  claim @deadlines.size == @outcomes.size and @disputed_until.size == @outcomes.size
  claim @latest.size == @outcomes.size and @had_final.size == @outcomes.size
  claim every i, deadline in @deadlines { is_deadline(deadline, @outcomes, i) }
  claim every i, position in @latest { is_latest(position, @outcomes, i) }
  claim every i, until in @disputed_until { is_disputed_until(until, @outcomes, i) }
  claim every i, had in @had_final { had == has_final(@final_labels, @outcomes, i) }

pub fn Escrow.new(take outcomes: List<Outcome>, take final_labels: Set<Text> = Set()) -> Escrow {
  claim is_permutation(result.outcomes, old outcomes) and result.final_labels == old final_labels

  outcomes.sort_by(outcome => outcome.sort_key())
  (deadlines, latest) = (deadlines_of(outcomes), latest_of(outcomes))
  (disputed_until, had_final) =
    (disputed_until_of(outcomes, latest), had_final_of(outcomes, final_labels))
  Escrow { outcomes, final_labels, deadlines, latest, disputed_until, had_final }
}

fn deadlines_of(outcomes: [Outcome]) -> List<Instant> {
  proved require is_sorted(outcomes)
  claim result.size == outcomes.size
  claim every i, deadline in result { is_deadline(deadline, outcomes, i) }

  var deadlines = outcomes.map(outcome => outcome.time.last)
  for i in reverse 0..outcomes.size {
    invariant every j in 0..i { deadlines[j] == outcomes[j].time.last }
    invariant every j in i..outcomes.size { is_deadline(deadlines[j], outcomes, j) }

    if outcomes.get(i + 1) is some(later) and later.entity == outcomes[i].entity {
      deadlines[i] = min(deadlines[i], deadlines[i + 1])
    }
  }

  deadlines
}

fn latest_of(outcomes: [Outcome]) -> List<Int> {
  proved require is_sorted(outcomes)
  claim result.size == outcomes.size
  claim every i, position in result { is_latest(position, outcomes, i) }

  var positions = List<Int>(), latest = 0
  for i, outcome in outcomes {
    invariant latest == if i == 0 { 0 } else { positions[i - 1] }

    rival = outcomes[latest]
    if outcome.entity != rival.entity or rival.time.last < outcome.time.last { latest = i }
    positions.push(latest)
  }

  positions
}

fn disputed_until_of(outcomes: [Outcome], latest: [Int]) -> List<Instant?> {
  proved require is_sorted(outcomes) and latest.size == outcomes.size
  proved require every i, position in latest { is_latest(position, outcomes, i) }
  claim result.size == outcomes.size
  claim every i, until in result { is_disputed_until(until, outcomes, i) }

  var untils = List<Instant?>(), until: Instant? = none
  for i, outcome in outcomes {
    invariant untils.size == i
      and every j, earlier in untils { is_disputed_until(earlier, outcomes, j) }
    invariant if i == 0 { until is none } else { until == untils[i - 1] }

    rival = if i == 0 { outcome } else { outcomes[latest[i - 1]] }
    if outcome.entity != rival.entity {
      until = none
    } else if outcome.opened() != rival.opened() {
      overlap_last = min(outcome.time.last, rival.time.last)
      until = max(until else overlap_last, overlap_last)
    }

    untils.push(until)
  }

  untils
}

fn had_final_of(outcomes: [Outcome], final_labels: Set<Text>) -> List<Bool> {
  proved require is_sorted(outcomes)
  claim result.size == outcomes.size
  claim every i, had in result { had == has_final(final_labels, outcomes, i) }

  var had_final = List.filled(outcomes.size, false)
  if final_labels.is_empty() { return had_final }
  for i, outcome in outcomes {
    had_before = i > 0 and had_final[i - 1] and outcomes[i - 1].entity == outcome.entity
    had_final[i] = had_before or final_labels.has(outcome.opened())
  }

  had_final
}

pub type Refusal = no_outcome | outcome_not_after_cutoff | conflicting_labels | blank_label
pub type Verdict = released(Text) | refused(Refusal)

// Opens the label of the entity's first outcome after the cutoff, unless a date leaves that in
// doubt.
pub fn Escrow.release(self, entity: Str, cutoff: Instant) -> Verdict {
  claim match result {
    :released(label) => @is_right_label(entity, cutoff, label)
    :refused(refusal) => @justifies(entity, cutoff, refusal)
  }

  // It refuses just when a refusal is justified, and gives the first one that is.
  claim match result {
    :released(_) => @first_refusal(entity, cutoff) is none
    :refused(refusal) => @first_refusal(entity, cutoff) == refusal
  }

  // A label that was already known at the cutoff, or that's someone else's, never gets out.
  claim if result is :released(label) {
    any outcome in @outcomes {
      outcome.entity == entity and cutoff < outcome.time.first and outcome.has_label(label)
    }
  }

  // Whatever moments the outcomes really came at, the label is that of the first after the cutoff.
  claim if result is :released(label) {
    every moments: List<Instant>, i: Int {
      if @is_next_at(moments, i, entity, cutoff) { @outcomes[i].has_label(label) }
    }
  }

  // Many rows can share an outcome, so reading its label for each refusal would be slow.
  claim if result is :refused(_) { Outcome.opened never called }

  next = @position_after(entity, cutoff)
  if not @belongs_to(next, entity) {
    has_earlier_outcome = @belongs_to(next - 1, entity)
    return :refused(if has_earlier_outcome { :outcome_not_after_cutoff } else { :no_outcome })
  }

  // Of the outcomes up to `last`, those that may be after the cutoff are the ones that could be
  // next.
  last = @position_after(entity, @deadlines[next]) - 1
  if @disputed_until[last] is some(until) and cutoff < until {
    return :refused(:conflicting_labels)
  }

  if @outcomes[next].is_blank { return :refused(:blank_label) }
  :released(@outcomes[next].opened())
}

// True if the entity has an outcome with a final label that isn't surely after the cutoff.
pub fn Escrow.has_ended(self, entity: Str, cutoff: Instant) -> Bool {
  claim result == @could_have_ended(entity, cutoff)
  claim Outcome.opened never called

  if @final_labels.is_empty() { return false }
  last = @position_after(entity, cutoff) - 1
  @belongs_to(last, entity) and @had_final[last]
}

// Whether an entity has an outcome in a window, which a date can leave in doubt.
pub type Presence = absent | possible | certain

pub fn Escrow.presence_in(self, entity: Str, cutoff: Instant, end: Instant) -> Presence {
  claim (result is :certain) == @surely_has_one_in(entity, cutoff, end)
  claim (result is :absent) == not @could_have_one_in(entity, cutoff, end)

  // Whatever moment an outcome really came at, `absent` doesn't overlook it.
  claim if result is :absent {
    every outcome in @outcomes {
      every moment: Instant {
        if outcome.entity == entity and outcome.time.first <= moment <= outcome.time.last {
          moment <= cutoff or end < moment
        }
      }
    }
  }

  claim Outcome.opened never called

  next = @position_after(entity, cutoff)
  if @belongs_to(next, entity) and @deadlines[next] <= end { return :certain }

  last = @position_after(entity, end) - 1
  could_be_in = @belongs_to(last, entity) and cutoff < @outcomes[@latest[last]].time.last
  if could_be_in { :possible } else { :absent }
}

// Returns the position just past the entity's outcomes that could have come by this time.
fn Escrow.position_after(self, entity: Str, time: Instant) -> Int {
  @outcomes.partition_point(outcome => (outcome.entity[..], outcome.time.first) <= (entity, time))
}

fn Escrow.belongs_to(self, position: Int, entity: Str) -> Bool {
  @outcomes.get(position) is some(outcome) and outcome.entity == entity
}

// The rest defines the terms that the claims use.

spec fn is_sorted(outcomes: [Outcome]) -> Bool {
  every i in 0..outcomes.size, j in i..outcomes.size {
    outcomes[i].sort_key() <= outcomes[j].sort_key()
  }
}

spec fn is_deadline(deadline: Instant, outcomes: [Outcome], from: Int) -> Bool {
  0 <= from < outcomes.size
    and (any i in from..outcomes.size {
      outcomes[i].entity == outcomes[from].entity and outcomes[i].time.last == deadline
    })
    and every i in from..outcomes.size {
      if outcomes[i].entity == outcomes[from].entity { deadline <= outcomes[i].time.last }
    }
}

spec fn is_disputed_until(until: Instant?, outcomes: [Outcome], to: Int) -> Bool {
  0 <= to < outcomes.size
    and (if until is some(time) {
      any i in 0..=to, j in 0..=to {
        disagree(outcomes[i], outcomes[j], outcomes[to].entity)
          and time == min(outcomes[i].time.last, outcomes[j].time.last)
      }
    })
    and every i in 0..=to, j in 0..=to {
      if disagree(outcomes[i], outcomes[j], outcomes[to].entity) {
        until is some(time) and min(outcomes[i].time.last, outcomes[j].time.last) <= time
      }
    }
}

spec fn is_latest(latest: Int, outcomes: [Outcome], to: Int) -> Bool {
  0 <= latest <= to < outcomes.size
    and outcomes[latest].entity == outcomes[to].entity
    and every i in 0..=to {
      if outcomes[i].entity == outcomes[to].entity {
        outcomes[i].time.last <= outcomes[latest].time.last
      }
    }
}

spec fn has_final(final_labels: Set<Text>, outcomes: [Outcome], to: Int) -> Bool {
  0 <= to < outcomes.size and any i in 0..=to {
    outcomes[i].entity == outcomes[to].entity and outcomes[i].has_label_in(final_labels)
  }
}

spec fn disagree(a: Outcome, b: Outcome, entity: [u8]) -> Bool {
  a.entity == entity and b.entity == entity and a.opened() != b.opened()
}

// None of the terms below depends on the outcomes' order.

pub spec fn Outcome.has_label(self, label: [u8]) -> Bool { @opened() == label }

spec fn Outcome.has_label_in(self, labels: Set<Text>) -> Bool {
  any label in labels { @has_label(label) }
}

// True if each outcome could have come at its moment, and the one at `position` is then the
// entity's first after the cutoff, or ties for that.
spec fn Escrow.is_next_at(
  self,
  moments: [Instant],
  position: Int,
  entity: [u8],
  cutoff: Instant,
) -> Bool {
  moments.size == @outcomes.size
    and (every i, outcome in @outcomes { outcome.time.first <= moments[i] <= outcome.time.last })
    and 0 <= position < moments.size
    and @outcomes[position].entity == entity
    and cutoff < moments[position]
    and every i, other in @outcomes {
      not (other.entity == entity and cutoff < moments[i] < moments[position])
    }
}

// True if the outcome is the entity's, may be after the cutoff, and has no other surely between
// them.
pub spec fn Escrow.could_be_next(self, outcome: Outcome, entity: [u8], cutoff: Instant) -> Bool {
  outcome.entity == entity and cutoff < outcome.time.last and every other in @outcomes {
    not (other.entity == entity
      and cutoff < other.time.first
      and other.time.last < outcome.time.first)
  }
}

// True if the label isn't blank, the entity has an outcome that's surely after the cutoff, and all
// that could be next have the label.
pub spec fn Escrow.is_right_label(self, entity: [u8], cutoff: Instant, label: Str) -> Bool {
  not label.is_blank()
    and (any outcome in @outcomes {
      @could_be_next(outcome, entity, cutoff) and cutoff < outcome.time.first
    })
    and every outcome in @outcomes {
      if @could_be_next(outcome, entity, cutoff) { outcome.has_label(label) }
    }
}

pub spec fn Escrow.could_have_ended(self, entity: [u8], cutoff: Int) -> Bool {
  any outcome in @outcomes {
    outcome.entity == entity
      and outcome.has_label_in(@final_labels)
      and outcome.time.first <= cutoff
  }
}

pub spec fn Escrow.could_have_one_in(self, entity: [u8], cutoff: Int, end: Int) -> Bool {
  any outcome in @outcomes {
    outcome.entity == entity and cutoff < outcome.time.last and outcome.time.first <= end
  }
}

pub spec fn Escrow.surely_has_one_in(self, entity: [u8], cutoff: Int, end: Int) -> Bool {
  any outcome in @outcomes {
    outcome.entity == entity and cutoff < outcome.time.first and outcome.time.last <= end
  }
}

// The first refusal that's justified, in the order that README.md lists them.
pub spec fn Escrow.first_refusal(self, entity: [u8], cutoff: Instant) -> Refusal? {
  if @justifies(entity, cutoff, :no_outcome) { return :no_outcome }
  if @justifies(entity, cutoff, :outcome_not_after_cutoff) { return :outcome_not_after_cutoff }
  if @justifies(entity, cutoff, :conflicting_labels) { return :conflicting_labels }
  if @justifies(entity, cutoff, :blank_label) { return :blank_label }
  none
}

// True if what the refusal says is so.
pub spec fn Escrow.justifies(self, entity: [u8], cutoff: Instant, refusal: Refusal) -> Bool {
  match refusal {
    :no_outcome => every outcome in @outcomes { outcome.entity != entity }
    :outcome_not_after_cutoff => (any outcome in @outcomes { outcome.entity == entity })
      and every outcome in @outcomes {
        if outcome.entity == entity { outcome.time.first <= cutoff }
      }
    :conflicting_labels => any a in @outcomes, b in @outcomes {
      @could_be_next(a, entity, cutoff)
        and @could_be_next(b, entity, cutoff)
        and a.opened() != b.opened()
    }
    :blank_label => any outcome in @outcomes {
      @could_be_next(outcome, entity, cutoff) and outcome.opened().is_blank()
    }
  }
}

// No conflict is imagined: an outcome that could be next really is, at moments that the times
// allow.
pub proof fn rivals_are_real(held: Escrow, position: Int, entity: Str, cutoff: Instant) {
  require held.outcomes.get(position) is some(rival) and held.could_be_next(rival, entity, cutoff)

  spec moments = held.outcomes.map(
    outcome => moment_favoring(held.outcomes[position].time, outcome.time, cutoff)
  )
  claim held.is_next_at(moments, position, entity, cutoff)
}

// The rival comes as soon after the cutoff as it can, and any other by the cutoff or else last.
spec fn moment_favoring(rival: Span, time: Span, cutoff: Instant) -> Instant {
  if time == rival {
    max(time.first, cutoff + 1)
  } else if time.first <= cutoff {
    time.first
  } else {
    time.last
  }
}
