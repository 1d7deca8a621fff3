const strict = Notation {}
const lenient = Notation { assume_utc: true }

fn is_before(cutoff: Str, outcome_time: Str) -> Bool {
  (read_cutoff(cutoff, strict) else panic("a valid cutoff"))
    < (read_time(outcome_time, strict) else panic("a valid outcome time")).first
}

fn exactly(instant: Instant) -> Span { Span { first: instant, last: instant } }

test "times are compared as instants, to the nanosecond" {
  expect is_before("2026-03-01T12:00:00+02:00", "2026-03-01T11:00:00Z")
  expect not is_before("2026-03-01T10:00:00-05:00", "2026-03-01T12:00:00Z")
  expect not is_before("2026-03-01T10:00:00Z", "2026-03-01 12:00:00+02")
  expect is_before("2026-03-01T10:00:00Z", "2026-03-01T10:00:00.000000001Z")
  expect is_before("0000-01-01", "9999-12-31")
  expect not is_before("9999-12-31", "9999-12-31T23:59:59.999999999Z")
}

test "a date is never ordered against a time within that day" {
  time = each("2026-03-01", "2026-03-01T00:00:00Z", "2026-03-01T23:59:59.999999999Z")
  expect not is_before("2026-03-01", time)
  expect not is_before(time, "2026-03-01")
  expect is_before(time, "2026-03-02")
  expect is_before("2026-02-28", time)
}

// This counts the days itself, so it doesn't rest on the library's calendar as the claims do.
test "each date from 1896 to 2104 starts just as the one before it ends" {
  var midnight = -2_335_219_200  // This is the start of 1896, in seconds.
  for year in 1896..=2104 {
    february = if year % 4 == 0 and year != 1900 and year != 2100 { 29 } else { 28 }
    for month, length in [31, february, 31, 30, 31, 30, 31, 31, 30, 31, 30, 31] {
      for day in 0..=32 {
        text = "{year}-{(month + 1).zero_pad(2)}-{day.zero_pad(2)}"
        (start, end) = (read_time(text, strict)?.first, read_cutoff(text, strict))
        if 1 <= day <= length {
          expect start == i128(midnight) * 1_000_000_000
          expect end == i128(midnight + 86_399) * 1_000_000_000 + 999_999_999
          midnight += 86_400
        } else {
          expect start is none and end is none
        }
      }
    }
  }
}

test "a date is a day in UTC, whatever day the other time's offset shows" {
  expect not is_before("2026-03-01", "2026-03-02T01:59:59+02:00")
  expect is_before("2026-03-01", "2026-03-02T02:00:00+02:00")
  expect is_before("2026-03-01", "2026-03-01T19:00:00-05:00")
  expect not is_before("2026-02-28T19:00:00-05:00", "2026-03-01")
  expect is_before("2026-03-01T01:59:59+02:00", "2026-03-01")
}

type Digit = Int where 0 <= it <= 9

// Rounding them could put an outcome after a cutoff that's really later.
test "digits after the ninth are dropped, and never rounded" (more: List<Digit>) {
  extra = more.map(digit => "{digit}").join("")
  second = each("2026-12-31T23:59:59", "1969-12-31T23:59:59", "9999-12-31T23:59:59")
  (zone, notation) = each(("Z", strict), ("+05:30", strict), ("", lenient))
  short = "{second}.{each("000000000", "123456789", "999999999")}"
  expected = read_cutoff("{short}{zone}", notation) else panic("a valid cutoff")
  expect read_cutoff("{short}{extra}{zone}", notation) == expected
  expect read_time("{short}{extra}{zone}", notation) == exactly(expected)
}

test "times that differ only after the ninth digit count as the same" {
  (early, late) = ("2026-03-01T10:00:00.0000000001Z", "2026-03-01T10:00:00.0000000009Z")
  expect not is_before(early, late) and not is_before(late, early)
  expect is_before(late, "2026-03-01T10:00:00.0000000010Z")
  expect not is_before("2026-03-01", "2026-03-01T23:59:59.99999999999999999999Z")
  expect is_before("2026-03-01T23:59:59.99999999999999999999Z", "2026-03-02")
}

test "a time that would take a guess isn't read" {
  text = each(
    "",
    "soon",
    "03/01/2026",
    "1772359200",
    "2026-02-30",
    "2026-03-01T10:00:00",
    "2026-03-01T25:00:00Z",
    "2016-12-31T23:59:60.9Z",
  )
  expect read_cutoff(text, strict) is none and read_time(text, strict) is none
}

test "assuming UTC only changes a time that has no offset" {
  ten: Instant = 1_772_359_200_000_000_000
  text = each("2026-03-01 10:00:00", "2026-03-01T10:00:00.000", "2026-03-01T12:00:00+02:00")
  expect read_cutoff(text, lenient) == ten and read_time(text, lenient) == exactly(ten)
  expect read_cutoff("2026-03-01", lenient) == read_cutoff("2026-03-01", strict)
  expect read_cutoff("2016-12-31 23:59:60", lenient) is none
}
