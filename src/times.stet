// Reads the times in both input files.
//
// A date doesn't say when in the day something happened, so it's read in whichever way makes a
// label harder to release.
import time { Date, Timestamp }

// A date means the end of that day in UTC, since the features may cover all of it.
pub fn read_cutoff(text: Str, assume_utc: Bool) -> Timestamp? {
  read_time(text, "23:59:59.999999999", assume_utc)
}

// A date means the start of that day in UTC, since the outcome may have been known that early.
pub fn read_outcome_time(text: Str, assume_utc: Bool) -> Timestamp? {
  read_time(text, "00:00:00", assume_utc)
}

// A time with no offset could be hours from UTC either way, so only the user can say that it's UTC.
fn read_time(text: Str, default_time_of_day: Str, assume_utc: Bool) -> Timestamp? {
  if Date.parse(text) is not none { return read_timestamp("{text}T{default_time_of_day}Z") }
  if read_timestamp(text) is some(time) { return time }
  if assume_utc { read_timestamp("{text}Z") } else { none }
}

fn read_timestamp(text: Str) -> Timestamp? {
  // The parser reads a leap second as the second after it, which would put 23:59:60.9 after a
  // cutoff of 00:00:00.1.
  if text.slice(16, 19) == ":60" { return none }

  Timestamp.parse(text) catch _ { return none }
}
