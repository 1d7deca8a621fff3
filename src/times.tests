fn is_before(cutoff: Str, outcome_time: Str) -> Bool {
  (read_cutoff(cutoff, false) else panic("a valid cutoff"))
    < (read_outcome_time(outcome_time, false) else panic("a valid outcome time"))
}

test "times are compared as instants, to the nanosecond" {
  expect is_before("2026-03-01T12:00:00+02:00", "2026-03-01T11:00:00Z")
  expect not is_before("2026-03-01T10:00:00-05:00", "2026-03-01T12:00:00Z")
  expect not is_before("2026-03-01T10:00:00Z", "2026-03-01 12:00:00+02")
  expect is_before("2026-03-01T10:00:00Z", "2026-03-01T10:00:00.000000001Z")
  expect is_before("0000-01-01", "9999-12-31")
  expect not is_before("9999-12-31", "9999-12-31T23:59:59.999999999Z")
}

test "a date is never ordered against a time within that day" {
  time = each("2026-03-01", "2026-03-01T00:00:00Z", "2026-03-01T23:59:59.999999999Z")
  expect not is_before("2026-03-01", time)
  expect not is_before(time, "2026-03-01")
  expect is_before(time, "2026-03-02")
  expect is_before("2026-02-28", time)
}

test "a time that would take a guess isn't read" {
  text = each(
    "",
    "soon",
    "03/01/2026",
    "1772359200",
    "2026-02-30",
    "2026-03-01T10:00:00",
    "2026-03-01T25:00:00Z",
    "2016-12-31T23:59:60.9Z",
  )
  expect read_cutoff(text, false) is none and read_outcome_time(text, false) is none
}

test "assuming UTC only changes a time that has no offset" {
  ten = Timestamp.parse("2026-03-01T10:00:00Z")
  text = each("2026-03-01 10:00:00", "2026-03-01T10:00:00.000", "2026-03-01T12:00:00+02:00")
  expect read_cutoff(text, true) == ten and read_outcome_time(text, true) == ten
  expect read_cutoff("2026-03-01", true) == read_cutoff("2026-03-01", false)
  expect read_cutoff("2016-12-31 23:59:60", true) is none
}
