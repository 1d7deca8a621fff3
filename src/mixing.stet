// Finds a date beside a timestamp. Which of them came first depends on the date's zone.
import ./config { Config }
import ./escrow { Outcome }
import ./inputs { Row }
import ./times { Form }

pub type Place = features(line: Size) | outcomes(line: Size) | observed_until
pub data Mix { date: Place, timestamp: Place }

// Returns none if the run states its dates' zone, since a mix does no harm then.
pub fn find_unzoned(rows: [Row], outcomes: [Outcome], config: Config) -> Mix? {
  if config.layout.notation.states_zone() { return none }
  find(rows, outcomes, config.window?.observed_until.form())
}

// `until` is how --observed-until is written, if it was given.
fn find(rows: [Row], outcomes: [Outcome], until: Form?) -> Mix? {
  claim (result is not none) == is_mixed(rows, outcomes, until)
  claim if result is some(mix) {
    is_at(mix.date, :date, rows, outcomes, until)
      and is_at(mix.timestamp, :timestamp, rows, outcomes, until)
  }

  date = try first_place(:date, rows, outcomes, until)
  timestamp = try first_place(:timestamp, rows, outcomes, until)
  Mix { date, timestamp }
}

fn first_place(form: Form, rows: [Row], outcomes: [Outcome], until: Form?) -> Place? {
  claim (result is not none) == has(form, rows, outcomes, until)
  claim if result is some(place) { is_at(place, form, rows, outcomes, until) }

  for row in rows {
    if row.is_usable() and row.cutoff?.form() == form { return :features(row.line) }
  }

  // The outcomes aren't in the file's order.
  first_line =
    outcomes.filter_map(outcome => if outcome.form == form { outcome.line } else { none }).min()
  if first_line is some(line) { return :outcomes(line) }
  if until == form { :observed_until } else { none }
}

// The rest defines the terms that the claims use.

pub spec fn is_mixed(rows: [Row], outcomes: [Outcome], until: Form?) -> Bool {
  has(:date, rows, outcomes, until) and has(:timestamp, rows, outcomes, until)
}

spec fn has(form: Form, rows: [Row], outcomes: [Outcome], until: Form?) -> Bool {
  (any row in rows { counts_as(form, row) })
    or (any outcome in outcomes { outcome.form == form })
    or until == form
}

spec fn is_at(place: Place, form: Form, rows: [Row], outcomes: [Outcome], until: Form?) -> Bool {
  match place {
    :features(line) => any row in rows { row.line == line and counts_as(form, row) }
    :outcomes(line) => any outcome in outcomes { outcome.line == line and outcome.form == form }
    :observed_until => until == form
  }
}

// A row that's withheld for a fault of its own is never compared with an outcome.
spec fn counts_as(form: Form, row: Row) -> Bool {
  row.fits_header
    and row.id != ""
    and row.cutoff is some(cutoff)
    and (cutoff.day is not none) == (form is :date)
}
