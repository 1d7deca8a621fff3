import tzdata

test "a horizon is a whole number from 1 to 99999, and then d or h" {
  expect read_horizon("1d") == :days(1) and read_horizon("99999d") == :days(99_999)
  expect read_horizon("1h") == :hours(1) and read_horizon("99999h") == :hours(99_999)
  expect read_horizon("090d") == :days(90)
  for text in ["", "d", "h", "90", "0d", "0h", "100000d", "100000h", "99999999999999999999d"] {
    expect read_horizon(text) is none
  }

  for text in ["-1d", "+1d", "1.5d", "1_0d", " 1d", "1 d", "1d ", "1D", "1w", "1dh", "1d1h"] {
    expect read_horizon(text) is none
  }

  expect read_horizon("٣d") is none
}

fn notation_in(zone_name: Str) -> Notation {
  Notation { date_zone: tzdata.load(zone_name) else panic("a known zone") }
}

fn cutoff_at(text: Str, notation: Notation) -> Cutoff {
  times.read_cutoff(text, notation) else panic("a valid time")
}

fn end_of_window(
  cutoff: Str,
  horizon: Str,
  observed_until: Instant,
  notation: Notation,
) -> Instant? {
  window = Window {
    horizon: read_horizon(horizon) else panic("a valid horizon"),
    observed_until: Cutoff { instant: observed_until, day: none },
    default_label: "0",
  }

  window.observed_end(cutoff_at(cutoff, notation), notation)
}

test "a window is open until its own last nanosecond has been observed" {
  (zone_name, cutoff, horizon, last) = each(
    ("UTC", "2026-01-31", "30d", "2026-03-02"),
    ("UTC", "2024-01-31", "30d", "2024-03-01"),
    ("UTC", "0000-01-01", "99999d", "0273-10-15"),
    ("UTC", "2026-03-01T10:00:00Z", "99999h", "2037-07-28T01:00:00Z"),
    ("Asia/Tokyo", "9999-12-30", "1d", "9999-12-31"),
    // Days from a date follow the clocks, and all else is elapsed time.
    ("America/New_York", "2026-03-07", "1d", "2026-03-08T23:59:59.999999999-04:00"),
    ("America/New_York", "2026-10-31", "1d", "2026-11-01T23:59:59.999999999-05:00"),
    ("America/New_York", "2026-10-31", "24h", "2026-11-01T22:59:59.999999999-05:00"),
    ("America/New_York", "2026-11-01T00:00:00-04:00", "1d", "2026-11-01T23:00:00-05:00"),
    (
      "America/New_York",
      "2026-10-31T23:59:59.999999999-04:00",
      "1d",
      "2026-11-02T03:59:59.999999999Z",
    ),
    // The zone skipped 2011-12-30.
    ("Pacific/Apia", "2011-12-28", "2d", "2011-12-29"),
    ("Pacific/Apia", "2011-12-29", "1d", "2011-12-29"),
    ("Pacific/Apia", "2011-12-29", "2d", "2011-12-31"),
  )
  notation = notation_in(zone_name)
  end = cutoff_at(last, notation).instant
  expect end_of_window(cutoff, horizon, end, notation) == end
  expect end_of_window(cutoff, horizon, end + 1, notation) == end
  expect end_of_window(cutoff, horizon, end - 1, notation) is none
}

test "a window that runs past the calendar's last date is open" {
  notation = notation_in(each("UTC", "Pacific/Kiritimati", "Pacific/Pago_Pago"))
  until = cutoff_at(each("9999-12-31", "9999-12-31T23:59:59.999999999Z"), notation).instant
  (cutoff, horizon) = each(
    ("9999-12-31", "1d"),
    ("9999-12-01", "99999d"),
    ("9999-12-31T00:00:00Z", "99999d"),
    ("9999-12-31", "99999h"),
  )
  expect end_of_window(cutoff, horizon, until, notation) is none
}
