// Reads the times in both input files.
//
// A date doesn't say when in the day something happened, so it's read in whichever way makes a
// label harder to release.
import time { Date, Timestamp }

// A date means the end of that day in UTC, since the features may cover all of it.
pub fn read_cutoff(text: Str, assume_utc: Bool) -> Timestamp? {
  claim is_cutoff_of(result, text, assume_utc)

  proof end_of_day_parses(text)
  read_time(text, "23:59:59.999999999", assume_utc)
}

// A date means the start of that day in UTC, since the outcome may have been known that early.
pub fn read_outcome_time(text: Str, assume_utc: Bool) -> Timestamp? {
  claim is_outcome_time_of(result, text, assume_utc)

  read_time(text, "00:00:00", assume_utc)
}

// A time with no offset could be hours from UTC either way, so only the user can say that it's UTC.
fn read_time(text: Str, default_time_of_day: Str, assume_utc: Bool) -> Timestamp? {
  if Date.parse(text) is not none { return read_timestamp("{text}T{default_time_of_day}Z") }
  if read_timestamp(text) is some(time) { return time }
  if assume_utc { read_timestamp("{text}Z") } else { none }
}

fn read_timestamp(text: Str) -> Timestamp? {
  // The parser reads a leap second as the second after it, which would put 23:59:60.9 after a
  // cutoff of 00:00:00.1.
  if text.slice(16, 19) == ":60" { return none }

  Timestamp.parse(text) catch _ { return none }
}

// The rest defines the terms that the claims use. They count in nanoseconds since 1970 in UTC.

const nanos_per_second = 1_000_000_000
const nanos_per_day = 86_400 * nanos_per_second

// The first and the last nanosecond that a time could mean.
pub spec data Span { first: Int, last: Int }

// What a time could mean, or none if the text isn't a time.
pub spec fn span_of(text: [u8], assume_utc: Bool) -> Span? {
  if time.parsed_date(text) is some(date) {
    midnight = time.epoch_day(date) * nanos_per_day
    return Span { first: midnight, last: midnight + nanos_per_day - 1 }
  }

  timestamp_span(text) else if assume_utc { timestamp_span(text + "Z") } else { none }
}

spec fn timestamp_span(text: [u8]) -> Span? {
  (seconds, nanos, _) = try time.parsed_timestamp(text)
  if not time.is_valid_timestamp(text) or appears_at(text, ":60", 16) { return none }
  instant = seconds * nanos_per_second + nanos
  Span { first: instant, last: instant }
}

pub spec fn nanos_of(time: Timestamp) -> Int {
  (seconds, nanos) = time.to_parts()
  seconds * nanos_per_second + nanos
}

// True if `cutoff` is the latest that the text could mean, or none if it isn't a time.
pub spec fn is_cutoff_of(cutoff: Timestamp?, text: [u8], assume_utc: Bool) -> Bool {
  span = span_of(text, assume_utc) else return cutoff is none
  cutoff is some(time) and nanos_of(time) == span.last
}

// True if `time` is the earliest that the text could mean, or none if it isn't a time.
pub spec fn is_outcome_time_of(time: Timestamp?, text: [u8], assume_utc: Bool) -> Bool {
  span = span_of(text, assume_utc) else return time is none
  time is some(found) and nanos_of(found) == span.first
}

// True if both are times, and all that the first could mean is before all that the second could.
pub spec fn is_surely_before(earlier: [u8], later: [u8], assume_utc: Bool) -> Bool {
  span_of(earlier, assume_utc) is some(a)
    and span_of(later, assume_utc) is some(b)
    and a.last < b.first
}

// A cutoff is read as before an outcome's time just when that's so whatever the two could mean.
pub proof fn order_is_never_guessed(cutoff_text: Str, time_text: Str, assume_utc: Bool) {
  claim is_surely_before(cutoff_text, time_text, assume_utc)
    == (read_cutoff(cutoff_text, assume_utc) is some(cutoff)
      and read_outcome_time(time_text, assume_utc) is some(time)
      and cutoff < time)
}

// If either time is only a date, the cutoff comes first just when it's on an earlier day in UTC.
pub proof fn dates_need_a_later_day(cutoff_text: Str, time_text: Str, assume_utc: Bool) {
  claim if read_cutoff(cutoff_text, assume_utc) is some(cutoff)
      and read_outcome_time(time_text, assume_utc) is some(time)
      and (Date.parse(cutoff_text) is not none or Date.parse(time_text) is not none) {
    (cutoff < time) == (cutoff.to_parts().0.floor_div(86_400) < time.to_parts().0.floor_div(86_400))
  }
}

proof fn end_of_day_parses(text: [u8]) {
  claim if time.parsed_date(text) is some(date) {
    time.parsed_timestamp(text + "T23:59:59.999999999Z")
      == some((time.epoch_day(date) * 86_400 + 86_399, 999_999_999, 0))
  }

  prove time.fraction_nanos("999999999") == 999_999_999
}
