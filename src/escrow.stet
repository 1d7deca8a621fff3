// Holds the outcomes apart from the feature rows. Each label is sealed, and `Escrow.release` is the
// only way for one to leave this module.
import ./times { Instant, Span }

sealed Sealed

pub type Outcome {
  pub readonly line: Size,
  pub readonly entity: Text,
  pub readonly time: Span,
  label: Sealed<Text>,
}

pub fn Outcome.new(line: Size, take entity: Text, time: Span, take label: Text) -> Outcome {
  claim result.entity == old entity and result.time == time and result.has_label(old label)

  Outcome { line, entity, time, label: Sealed(label) }
}

fn Outcome.opened(self) -> Str { (reveal @label)[..] }

// The label is in the key so that outcomes at the same time agree if the first and the last do.
fn Outcome.sort_key(self) -> (Str, Instant, Str) { (@entity[..], @time.first, @opened()) }

pub type Escrow { pub readonly outcomes: List<Outcome> }
  claim every i in 0..@outcomes.size, j in i..@outcomes.size {
    @outcomes[i].sort_key() <= @outcomes[j].sort_key()
  }

pub fn Escrow.new(take outcomes: List<Outcome>) -> Escrow {
  claim is_permutation(result.outcomes, old outcomes)

  outcomes.sort_by(outcome => outcome.sort_key())
  Escrow { outcomes }
}

pub type Refusal = no_outcome | outcome_not_after_cutoff | conflicting_labels | blank_label
pub type Verdict = released(Text) | refused(Refusal)

// Opens the label of the entity's first outcome after the cutoff.
pub fn Escrow.release(self, entity: Str, cutoff: Instant) -> Verdict {
  claim match result {
    :released(label) => @is_right_label(entity, cutoff, label)
    :refused(refusal) => @justifies(entity, cutoff, refusal)
  }

  // It refuses just when a refusal is justified, and gives the first one that is.
  claim match result {
    :released(_) => @first_refusal(entity, cutoff) is none
    :refused(refusal) => @first_refusal(entity, cutoff) == refusal
  }

  // A label that was already known at the cutoff, or that's someone else's, never gets out.
  claim if result is :released(label) {
    any outcome in @outcomes {
      outcome.entity == entity and cutoff < outcome.time.first and outcome.has_label(label)
    }
  }

  // Whatever moments the outcomes really came at, the label is that of the first after the cutoff.
  claim if result is :released(label) {
    every moments: List<Instant>, i: Int {
      if @is_next_at(moments, i, entity, cutoff) { @outcomes[i].has_label(label) }
    }
  }

  next = @position_after(entity, cutoff)
  if not @belongs_to(next, entity) {
    has_earlier_outcome = @belongs_to(next - 1, entity)
    return :refused(if has_earlier_outcome { :outcome_not_after_cutoff } else { :no_outcome })
  }

  first = @outcomes[next]
  last = @outcomes[@position_after(entity, first.time.first) - 1]
  if first.opened() != last.opened() { return :refused(:conflicting_labels) }
  if first.opened().is_blank() { return :refused(:blank_label) }
  :released(first.opened())
}

// Returns the position just past the entity's outcomes that are at or before this time.
fn Escrow.position_after(self, entity: Str, time: Instant) -> Int {
  @outcomes.partition_point(outcome => (outcome.entity[..], outcome.time.first) <= (entity, time))
}

fn Escrow.belongs_to(self, position: Int, entity: Str) -> Bool {
  @outcomes.get(position) is some(outcome) and outcome.entity == entity
}

// The rest defines the terms that the claims use. None of it depends on the outcomes' order.

pub spec fn Outcome.has_label(self, label: [u8]) -> Bool { @opened() == label }

// True if each outcome could have come at its moment, and the one at `position` is then the
// entity's first after the cutoff, or ties for that.
spec fn Escrow.is_next_at(
  self,
  moments: [Instant],
  position: Int,
  entity: Str,
  cutoff: Instant,
) -> Bool {
  moments.size == @outcomes.size
    and (every i, outcome in @outcomes { outcome.time.first <= moments[i] <= outcome.time.last })
    and 0 <= position < moments.size
    and @outcomes[position].entity == entity
    and cutoff < moments[position]
    and every i, other in @outcomes {
      not (other.entity == entity and cutoff < moments[i] < moments[position])
    }
}

// True if the outcome is the entity's, may be after the cutoff, and has no other surely between
// them.
spec fn Escrow.could_be_next(self, outcome: Outcome, entity: Str, cutoff: Instant) -> Bool {
  outcome.entity == entity and cutoff < outcome.time.last and every other in @outcomes {
    not (other.entity == entity
      and cutoff < other.time.first
      and other.time.last < outcome.time.first)
  }
}

// True if the label isn't blank, the entity has an outcome that's surely after the cutoff, and all
// that could be next have the label.
pub spec fn Escrow.is_right_label(self, entity: Str, cutoff: Instant, label: Str) -> Bool {
  not label.is_blank()
    and (any outcome in @outcomes {
      @could_be_next(outcome, entity, cutoff) and cutoff < outcome.time.first
    })
    and every outcome in @outcomes {
      if @could_be_next(outcome, entity, cutoff) { outcome.has_label(label) }
    }
}

// The first refusal that's justified, in the order that README.md lists them.
pub spec fn Escrow.first_refusal(self, entity: Str, cutoff: Instant) -> Refusal? {
  if @justifies(entity, cutoff, :no_outcome) { return :no_outcome }
  if @justifies(entity, cutoff, :outcome_not_after_cutoff) { return :outcome_not_after_cutoff }
  if @justifies(entity, cutoff, :conflicting_labels) { return :conflicting_labels }
  if @justifies(entity, cutoff, :blank_label) { return :blank_label }
  none
}

// True if what the refusal says is so.
pub spec fn Escrow.justifies(self, entity: Str, cutoff: Instant, refusal: Refusal) -> Bool {
  match refusal {
    :no_outcome => every outcome in @outcomes { outcome.entity != entity }
    :outcome_not_after_cutoff => (any outcome in @outcomes { outcome.entity == entity })
      and every outcome in @outcomes {
        if outcome.entity == entity { outcome.time.first <= cutoff }
      }
    :conflicting_labels => any a in @outcomes, b in @outcomes {
      @could_be_next(a, entity, cutoff)
        and @could_be_next(b, entity, cutoff)
        and a.opened() != b.opened()
    }
    :blank_label => any outcome in @outcomes {
      @could_be_next(outcome, entity, cutoff) and outcome.opened().is_blank()
    }
  }
}
