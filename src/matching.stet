// Counts the outcomes that match no feature row. With a window, they're the only sign that an id is
// spelled differently in the two files, since its rows just get the default label.
import ./escrow { Escrow, Outcome }
import ./inputs { Row, entity_of }

pub fn count_unmatched(rows: [Row], held: Escrow) -> Int {
  claim result == held.outcomes.count(outcome => not is_matched(outcome, rows))

  // A set of the rows' entities would cost much more, in a run with many rows and few outcomes.
  var unmatched = Set.of(held.outcomes.map(outcome => outcome.entity[..]))
  for i, row in rows {
    invariant every outcome in held.outcomes {
      unmatched.has(outcome.entity) == not is_matched(outcome, rows[..i])
    }

    if row.is_usable() { unmatched.swap_remove(row.entity()) }
  }

  held.outcomes.count(outcome => unmatched.has(outcome.entity))
}

// The rest defines the term that the claim uses.

spec fn is_matched(outcome: Outcome, rows: [Row]) -> Bool {
  any row in rows {
    row.fits_header and row.id != "" and row.cutoff is not none and entity_of(row) == outcome.entity
  }
}
