import tzdata

const strict = Notation {}
const lenient = Notation { assume_utc: true }

fn read_span(text: Str, notation: Notation) -> Span? { read_time(text, notation)?.span }

fn cutoff_instant(text: Str, notation: Notation) -> Instant? {
  read_cutoff(text, notation)?.instant
}

fn is_before(cutoff: Str, outcome_time: Str) -> Bool {
  (cutoff_instant(cutoff, strict) else panic("a valid cutoff"))
    < (read_span(outcome_time, strict) else panic("a valid outcome time")).first
}

fn exactly(instant: Instant) -> Span { Span { first: instant, last: instant } }

test "times are compared as instants, to the nanosecond" {
  expect is_before("2026-03-01T12:00:00+02:00", "2026-03-01T11:00:00Z")
  expect not is_before("2026-03-01T10:00:00-05:00", "2026-03-01T12:00:00Z")
  expect not is_before("2026-03-01T10:00:00Z", "2026-03-01 12:00:00+02")
  expect is_before("2026-03-01T10:00:00Z", "2026-03-01T10:00:00.000000001Z")
  expect is_before("0000-01-01", "9999-12-31")
  expect not is_before("9999-12-31", "9999-12-31T23:59:59.999999999Z")
}

test "a time keeps whether it was written as a date" {
  (text, form) = each(
    ("2026-03-01", Form.date),
    ("2026-03-01T00:00:00Z", Form.timestamp),
    ("2026-03-01T23:59:59.999999999Z", Form.timestamp),
    ("2026-03-01 00:00:00", Form.timestamp),
  )
  expect read_time(text, lenient)?.form() == form and read_cutoff(text, lenient)?.form() == form
  expect read_cutoff(text, lenient)?.date() == if form is :date { Date.parse(text) } else { none }
}

test "a date is never ordered against a time within that day" {
  time = each("2026-03-01", "2026-03-01T00:00:00Z", "2026-03-01T23:59:59.999999999Z")
  expect not is_before("2026-03-01", time)
  expect not is_before(time, "2026-03-01")
  expect is_before(time, "2026-03-02")
  expect is_before("2026-02-28", time)
}

// This counts the days itself, so it doesn't rest on the library's calendar as the claims do.
test "each date from 1896 to 2104 starts just as the one before it ends" {
  var midnight = -2_335_219_200  // This is the start of 1896, in seconds.
  for year in 1896..=2104 {
    february = if year % 4 == 0 and year != 1900 and year != 2100 { 29 } else { 28 }
    for month, length in [31, february, 31, 30, 31, 30, 31, 31, 30, 31, 30, 31] {
      for day in 0..=32 {
        text = "{year}-{(month + 1).zero_pad(2)}-{day.zero_pad(2)}"
        (start, end) = (read_span(text, strict)?.first, cutoff_instant(text, strict))
        if 1 <= day <= length {
          expect start == i128(midnight) * 1_000_000_000
          expect end == i128(midnight + 86_399) * 1_000_000_000 + 999_999_999
          midnight += 86_400
        } else {
          expect start is none and end is none
        }
      }
    }
  }
}

test "with no zone, a date is a day in UTC, whatever day the other time's offset shows" {
  expect not is_before("2026-03-01", "2026-03-02T01:59:59+02:00")
  expect is_before("2026-03-01", "2026-03-02T02:00:00+02:00")
  expect is_before("2026-03-01", "2026-03-01T19:00:00-05:00")
  expect not is_before("2026-02-28T19:00:00-05:00", "2026-03-01")
  expect is_before("2026-03-01T01:59:59+02:00", "2026-03-01")
}

fn in_zone(name: Str) -> Notation {
  Notation { date_zone: tzdata.load(name) else panic("a known zone") }
}

test "a date lasts from its first moment in the zone until the next date's" {
  (name, date, start, hours) = each(
    ("UTC", "2026-03-01", "2026-03-01T00:00:00Z", 24),
    ("America/New_York", "2026-03-08", "2026-03-08T00:00:00-05:00", 23),
    ("America/New_York", "2026-11-01", "2026-11-01T00:00:00-04:00", 25),
    ("America/New_York", "9999-12-31", "9999-12-31T00:00:00-05:00", 24),
    // The clocks skip midnight, show it twice, and go back to the day before.
    ("America/Havana", "2024-03-10", "2024-03-10T01:00:00-04:00", 23),
    ("America/Havana", "2024-11-03", "2024-11-03T00:00:00-04:00", 25),
    ("America/St_Johns", "2006-10-28", "2006-10-28T00:00:00-02:30", 24),
    ("America/St_Johns", "2006-10-29", "2006-10-29T00:00:00-02:30", 25),
    // These are on either side of a skipped date.
    ("Pacific/Apia", "2011-12-29", "2011-12-29T00:00:00-10:00", 24),
    ("Pacific/Apia", "2011-12-31", "2011-12-31T00:00:00+14:00", 24),
  )
  first = instant_of_timestamp(Timestamp.parse(start))
  last = first + hours * 3600 * nanos_per_second - 1
  expect read_span(date, in_zone(name)) == Span { first, last }
  expect cutoff_instant(date, in_zone(name)) == last
}

test "a date that the zone skipped isn't a time" {
  expect read_span("2011-12-30", in_zone("Pacific/Apia")) is none
  expect cutoff_instant("1994-12-31", in_zone("Pacific/Kiritimati")) is none
}

// The library's claims leave out the years 0 and 9999.
test "in every zone, the calendar's first and last dates are whole days" {
  for name in tzdata.names() {
    notation = in_zone(name)
    local = notation.date_zone else panic("a zone")
    expect local.next_change(time.parse("9999-12-29T00:00:00Z") else panic("a time")) is none
    for (earlier, later) in [("0000-01-01", "0000-01-02"), ("9999-12-30", "9999-12-31")] {
      a = read_span(earlier, notation) else panic("a date")
      b = read_span(later, notation) else panic("a date")
      expect b == Span { first: a.last + 1, last: a.last + nanos_per_day }
      expect b.first == a.first + nanos_per_day
    }
  }
}

test "a zone changes no timestamp, and doesn't stand in for an offset" {
  tokyo = in_zone("Asia/Tokyo")
  expect read_span("2026-03-01T10:00:00Z", tokyo) == read_span("2026-03-01T10:00:00Z", strict)
  expect read_span("2026-03-01 10:00:00", tokyo) is none
  expect read_span("2026-03-01 10:00:00", Notation { ..tokyo, assume_utc: true })
    == read_span("2026-03-01T10:00:00Z", strict)
}

type Digit = Int where 0 <= it <= 9

// Rounding them could put an outcome after a cutoff that's really later.
test "digits after the ninth are dropped, and never rounded" (more: List<Digit>) {
  extra = more.map(digit => "{digit}").join("")
  second = each("2026-12-31T23:59:59", "1969-12-31T23:59:59", "9999-12-31T23:59:59")
  (zone, notation) = each(("Z", strict), ("+05:30", strict), ("", lenient))
  short = "{second}.{each("000000000", "123456789", "999999999")}"
  expected = cutoff_instant("{short}{zone}", notation) else panic("a valid cutoff")
  expect cutoff_instant("{short}{extra}{zone}", notation) == expected
  expect read_span("{short}{extra}{zone}", notation) == exactly(expected)
}

test "times that differ only after the ninth digit count as the same" {
  (early, late) = ("2026-03-01T10:00:00.0000000001Z", "2026-03-01T10:00:00.0000000009Z")
  expect not is_before(early, late) and not is_before(late, early)
  expect is_before(late, "2026-03-01T10:00:00.0000000010Z")
  expect not is_before("2026-03-01", "2026-03-01T23:59:59.99999999999999999999Z")
  expect is_before("2026-03-01T23:59:59.99999999999999999999Z", "2026-03-02")
}

test "a time that would take a guess isn't read" {
  text = each(
    "",
    "soon",
    "03/01/2026",
    "1772359200",
    "2026-02-30",
    "2026-03-01T10:00:00",
    "2026-03-01T25:00:00Z",
    "2016-12-31T23:59:60.9Z",
  )
  expect cutoff_instant(text, strict) is none and read_span(text, strict) is none
}

test "assuming UTC only changes a time that has no offset" {
  ten: Instant = 1_772_359_200_000_000_000
  text = each("2026-03-01 10:00:00", "2026-03-01T10:00:00.000", "2026-03-01T12:00:00+02:00")
  expect cutoff_instant(text, lenient) == ten and read_span(text, lenient) == exactly(ten)
  expect cutoff_instant("2026-03-01", lenient) == cutoff_instant("2026-03-01", strict)
  expect cutoff_instant("2016-12-31 23:59:60", lenient) is none
}
