// Reads the times in both input files.
//
// A date doesn't say when in the day something happened, so a time is read as all that it could
// mean.
import time { Date, Timestamp }
import zone { Zone }

// Nanoseconds since 1970 in UTC. A local day can reach outside the years that a Timestamp holds.
pub type Instant = i128

const nanos_per_second = 1_000_000_000
const nanos_per_day = 86_400 * nanos_per_second

// The first and the last instant that a time could mean.
pub data Span { first: Instant, last: Instant } where first <= last

pub type Form = date | timestamp

// A time as it was read. `date` is none for a timestamp. Only `read_time` decides which it is.
pub data Time { span: Span, date: Date? }

// A cutoff or --observed-until. A date means the end of its day, as the data may cover all of it.
pub data Cutoff { instant: Instant, day: Day? }

// A date's `day_number`, in the years 0 to 9999. Every row has one, and a Date is much larger.
pub type Day = i32 where -719_528 <= it <= 2_932_896

// Returns none for a timestamp.
pub fn Cutoff.date(self) -> Date? { Date.from_day_number(try @day) }

pub fn Time.form(self) -> Form {
  if @date is none { :timestamp } else { :date }
}

pub fn Cutoff.form(self) -> Form {
  if @day is none { :timestamp } else { :date }
}

// How a run's times are written. With no zone, a date is a day in UTC.
pub data Notation { assume_utc: Bool = false, date_zone: Zone? = none }

// Without either option, UTC would only be a guess at the dates' zone.
pub fn Notation.states_zone(self) -> Bool { @date_zone is not none or @assume_utc }

pub fn read_cutoff(text: Str, notation: Notation) -> Cutoff? {
  claim result == cutoff_of(text, notation)
  claim if result is some(cutoff) { cutoff.date() == time.parsed_date(text) }
  claim if result is some(cutoff) { cutoff.form() == form_of(text) }

  found = try read_time(text, notation)
  Cutoff { instant: found.span.last, day: found.date.map(date => Day(date.day_number())) }
}

// A time with no offset could be hours from UTC either way, so only the user can say that it's UTC.
pub fn read_time(text: Str, notation: Notation) -> Time? {
  claim result?.span == span_of(text, notation)
  claim if result is some(found) { found.date == time.parsed_date(text) }
  claim if result is some(found) { found.form() == form_of(text) }

  if Date.parse(text) is some(date) {
    return Time { span: try day_of(date, notation.date_zone), date }
  }

  timestamp = try (read_timestamp(text)
    else if notation.assume_utc { read_timestamp("{text}Z") } else { none })
  instant = instant_of_timestamp(timestamp)
  Time { span: Span { first: instant, last: instant }, date: none }
}

// Returns none if the zone skipped that date.
fn day_of(date: Date, date_zone: Zone?) -> Span? {
  (first, last) = (start_of(date, date_zone), end_of(date, date_zone))
  if first <= last { Span { first, last } } else { none }
}

// The last instant before the next date starts, even if the zone skipped this one.
pub fn end_of(date: Date, date_zone: Zone?) -> Instant {
  claim result == last_instant_of(date, date_zone)

  // The calendar has no date after 9999-12-31, on which no zone changes its clocks.
  next = date.plus_days(1) else return start_of(date, date_zone) + nanos_per_day - 1
  start_of(next, date_zone) - 1
}

fn start_of(date: Date, date_zone: Zone?) -> Instant {
  start = if date_zone is some(local) { local.start_of_day(date) } else { date.start_of_day() }
  instant_of_moment(start)
}

pub fn instant_of_moment(moment: Moment) -> Instant { i128(moment.micros()) * 1000 }

fn instant_of_timestamp(time: Timestamp) -> Instant {
  (seconds, nanos) = time.to_parts()
  i128(seconds) * nanos_per_second + nanos
}

fn read_timestamp(text: Str) -> Timestamp? {
  // The parser reads a leap second as the second after it, which would put 23:59:60.9 after a
  // cutoff of 00:00:00.1.
  if text.slice(16, 19) == ":60" { return none }

  Timestamp.parse(text) catch _ { return none }
}

// The rest defines the terms that the claims use.

// What a time could mean, or none if the text isn't a time.
pub spec fn span_of(text: [u8], notation: Notation) -> Span? {
  if time.parsed_date(text) is some(date) {
    if notation.date_zone is some(local) { return local_day(date, local) }
    midnight = time.epoch_day(date) * nanos_per_day
    return Span { first: midnight, last: midnight + nanos_per_day - 1 }
  }

  timestamp_span(text) else if notation.assume_utc { timestamp_span(text + "Z") } else { none }
}

pub spec fn cutoff_of(text: [u8], notation: Notation) -> Cutoff? {
  span = try span_of(text, notation)
  Cutoff { instant: span.last, day: time.parsed_date(text).map(date => Day(time.epoch_day(date))) }
}

// How a valid time is written.
pub spec fn form_of(text: [u8]) -> Form {
  if time.parsed_date(text) is none { :timestamp } else { :date }
}

// From the date's first moment in the zone until the next date's, or none if they're the same.
spec fn local_day(date: Date, local: Zone) -> Span? {
  first = local.start_of_day(date).micros() * 1000
  next = date.plus_days(1) else return Span { first, last: first + nanos_per_day - 1 }
  last = local.start_of_day(next).micros() * 1000 - 1
  if first <= last { Span { first, last } } else { none }
}

pub spec fn last_instant_of(date: Date, date_zone: Zone?) -> Int {
  local = date_zone else return (time.epoch_day(date) + 1) * nanos_per_day - 1
  if date.plus_days(1) is some(next) { return local.start_of_day(next).micros() * 1000 - 1 }
  local.start_of_day(date).micros() * 1000 + nanos_per_day - 1
}

spec fn timestamp_span(text: [u8]) -> Span? {
  (seconds, nanos, _) = try time.parsed_timestamp(text)
  if not time.is_valid_timestamp(text) or appears_at(text, ":60", 16) { return none }
  instant = seconds * nanos_per_second + nanos
  Span { first: instant, last: instant }
}

// True if both are times, and all that the first could mean is before all that the second could.
pub spec fn is_surely_before(earlier: [u8], later: [u8], notation: Notation) -> Bool {
  span_of(earlier, notation) is some(a) and span_of(later, notation) is some(b) and a.last < b.first
}

// True if both are times, and the first has surely come by the latest that the cutoff could mean.
pub spec fn is_surely_past(time: [u8], cutoff: [u8], notation: Notation) -> Bool {
  span_of(time, notation) is some(a) and span_of(cutoff, notation) is some(b) and a.last <= b.last
}

// A cutoff is read as before an outcome's time just when that's so whatever the two could mean.
pub proof fn order_is_never_guessed(cutoff_text: Str, time_text: Str, notation: Notation) {
  claim is_surely_before(cutoff_text, time_text, notation)
    == (read_cutoff(cutoff_text, notation) is some(cutoff)
      and read_time(time_text, notation) is some(time)
      and cutoff.instant < time.span.first)
}

// With no zone, if either time is a date, the cutoff comes first just when it's on an earlier UTC
// day.
pub proof fn dates_need_a_later_day(cutoff_text: Str, time_text: Str, notation: Notation) {
  claim if notation.date_zone is none
      and read_cutoff(cutoff_text, notation) is some(cutoff)
      and read_time(time_text, notation) is some(time)
      and (Date.parse(cutoff_text) is not none or Date.parse(time_text) is not none) {
    (cutoff.instant < time.span.first)
      == (cutoff.instant.floor_div(nanos_per_day) < time.span.first.floor_div(nanos_per_day))
  }
}

// The zone never changes how a timestamp is read, or whether it's accepted.
pub proof fn zone_is_only_for_dates(text: Str, notation: Notation) {
  claim if Date.parse(text) is none {
    read_time(text, notation) == read_time(text, Notation { assume_utc: notation.assume_utc })
  }
}
