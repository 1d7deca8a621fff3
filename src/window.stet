// A row's prediction window starts just after its cutoff, and includes its own end.
import ./times { Cutoff, Instant, Notation }

pub type Count = Int where 1 <= it <= 99_999
pub type Horizon = days(Count) | hours(Count)

const nanos_per_hour = 3600 * 1_000_000_000

// Reads a horizon such as 90d or 36h.
pub fn read_horizon(text: Str) -> Horizon? {
  if text.strip_suffix("d") is some(digits) { return :days(try read_count(digits)) }
  :hours(try read_count(try text.strip_suffix("h")))
}

fn read_count(digits: Str) -> Count? { Count.of(try digits.parse_digits(10)) }

// All of a window's own options. Its dates are in the run's zone, which only `Notation` holds.
pub data Window {
  horizon: Horizon,
  observed_until: Cutoff,
  default_label: Text,
  final_labels: Set<Text> = Set(),
}

// The last instant of a row's window, or none if that's after what was observed. So is any end
// that's too late to write down.
pub fn Window.observed_end(self, cutoff: Cutoff, notation: Notation) -> Instant? {
  claim (result is none) == @is_open(cutoff, notation)
  claim if result is some(end) { @end_for(cutoff, notation) == end }

  end = match @horizon {
    :days(count) => if cutoff.date() is some(date) {
      times.end_of(try date.plus_days(count), notation.date_zone)
    } else {
      try cutoff.instant.checked_add(i128(count) * 24 * nanos_per_hour)
    }
    :hours(count) => try cutoff.instant.checked_add(i128(count) * nanos_per_hour)
  }

  if end <= @observed_until.instant { end } else { none }
}

// The rest defines the terms that the claims use.

// The last instant of a row's window, or none if it's on a date after 9999-12-31.
pub spec fn Window.end_for(self, cutoff: Cutoff, notation: Notation) -> Int? {
  match @horizon {
    :days(count) => if cutoff.date() is some(date) {
      times.last_instant_of(try date.plus_days(count), notation.date_zone)
    } else {
      cutoff.instant + count * 86_400 * 1_000_000_000
    }
    :hours(count) => cutoff.instant + count * 3600 * 1_000_000_000
  }
}

pub spec fn Window.is_open(self, cutoff: Cutoff, notation: Notation) -> Bool {
  not (@end_for(cutoff, notation) is some(end) and end <= @observed_until.instant)
}
