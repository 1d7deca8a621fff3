fn is_before(cutoff: Str, outcome_time: Str) -> Bool {
  (read_cutoff(cutoff) else panic("a valid cutoff"))
    < (read_outcome_time(outcome_time) else panic("a valid outcome time"))
}

test "times are compared as instants, to the nanosecond" {
  expect is_before("2026-03-01T12:00:00+02:00", "2026-03-01T11:00:00Z")
  expect not is_before("2026-03-01T10:00:00-05:00", "2026-03-01T12:00:00Z")
  expect not is_before("2026-03-01T10:00:00Z", "2026-03-01 12:00:00+02")
  expect is_before("2026-03-01T10:00:00Z", "2026-03-01T10:00:00.000000001Z")
  expect is_before("0000-01-01", "9999-12-31")
  expect not is_before("9999-12-31", "9999-12-31T23:59:59.999999999Z")
}

test "a date is never ordered against a time within that day" {
  time = each("2026-03-01", "2026-03-01T00:00:00Z", "2026-03-01T23:59:59.999999999Z")
  expect not is_before("2026-03-01", time)
  expect not is_before(time, "2026-03-01")
  expect is_before(time, "2026-03-02")
  expect is_before("2026-02-28", time)
}

test "a time that would take a guess isn't read" {
  text = each(
    "",
    "soon",
    "03/01/2026",
    "1772359200",
    "2026-02-30",
    "2026-03-01T10:00:00",
    "2026-03-01T25:00:00Z",
    "2016-12-31T23:59:60.9Z",
  )
  expect read_cutoff(text) is none and read_outcome_time(text) is none
}
