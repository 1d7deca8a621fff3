// Runs the real main on a simulated machine. This file has the sample run, and the helpers that the
// files in runs/ share. Each of those tests one subject.
import time
import server/scenarios { CommandResult, move_clock, read_file, run_command, write_file }

pub const features = """
  entity,cutoff,spend
  ann,2026-01-31,120
  cy,2026-01-31,"1,5"
  cy,2026-03-31,80
  dee,2026-02-10,45
  eve,2026-01-31,10
  """

const outcomes = """
  entity,time,label
  ann,2026-02-15,renewed
  cy,2026-02-20,renewed
  cy,2026-04-20,"left, for good"
  dee,2026-02-01,churned
  """

pub const command = "features outcomes --seed 1 --out out"

pub fn with_tool(scene: fn()) {
  files = [("features", features.bytes), ("outcomes", outcomes.bytes)]
  scenarios.run(main, autostart: false, files: files, scene)
}

pub fn window_command(horizon: Str, observed_until: Str, default_label: Str = "0") -> Text {
  "{command} --horizon '{horizon}' --observed-until '{observed_until}' "
    + "--default-label '{default_label}'"
}

pub fn write_features(rows: [Str]) { write_file("features", "entity,cutoff\n{rows.join("\n")}\n") }

pub fn write_outcomes(known: [Str]) {
  write_file("outcomes", "entity,time,label\n{known.join("\n")}\n")
}

pub fn write_inputs(rows: [Str], known: [Str]) {
  write_features(rows)
  write_outcomes(known)
}

// How a run with no window ends. `withheld` has each reason and its count, in the printed order.
pub fn success(train: Int = 0, test: Int = 0, withheld: [(Str, Int)] = []) -> CommandResult {
  total = withheld.sum(((_, count)) => count)
  var stdout = "read: {train + test + total}\ntrain: {train}\ntest: {test}\nwithheld: {total}\n"
  for (reason, count) in withheld { stdout.add("  {reason}: {count}\n") }
  CommandResult { stdout }
}

pub fn window_success(
  train: Int = 0,
  test: Int = 0,
  withheld: [(Str, Int)] = [],
  defaulted: Int = 0,
  outcome_count: Int = 0,
  unmatched: Int = 0,
) -> CommandResult {
  more = "defaulted: {defaulted}\noutcomes: {outcome_count}\n  unmatched: {unmatched}\n"
  CommandResult { stdout: success(train, test, withheld).stdout + more }
}

pub fn failure(exit_code: u8, message: Str) -> CommandResult {
  CommandResult { exit_code, stderr: "label-escrow: {message}\n" }
}

pub table Padding | text: Str {
  nothing         | ""
  spaces          | "  "
  tab             | "\t"
  no_break        | "\u{a0}"
  zero_width      | "\u{200b}"
}

pub fn padded(name: Str, padding: (Padding, Padding)) -> Text {
  "{padding.0.text}{name}{padding.1.text}"
}

// The clock only moves by whole milliseconds, so this sets it to less than one after the time.
pub fn set_clock(timestamp: Str) {
  target = time.parse(timestamp) else panic("a valid timestamp")
  move_clock(target - Clock.now().round_down(1ms))
}

pub fn future_failure(until: Str) -> CommandResult {
  failure(2, "--observed-until {until} ends in the future, so the outcomes can't be complete yet")
}

// What each city's clocks are set to in early July 2026.
pub table City | zone: Str            | offset: Str {
  greenwich    | "UTC"                | "Z"
  new_york     | "America/New_York"   | "-04:00"
  st_johns     | "America/St_Johns"   | "-02:30"
  pago_pago    | "Pacific/Pago_Pago"  | "-11:00"
  kathmandu    | "Asia/Kathmandu"     | "+05:45"
  tokyo        | "Asia/Tokyo"         | "+09:00"
  kiritimati   | "Pacific/Kiritimati" | "+14:00"
}

pub type JulyDay = Int where 1 <= it <= 3

test "a run writes both sets and the report, and prints the counts" with scenarios {
  with_tool(() => {
    expect run_command(command) == CommandResult {
      stdout: "read: 5\ntrain: 2\ntest: 1\nwithheld: 2\n"
        + "  no_outcome: 1\n  outcome_not_after_cutoff: 1\n",
    }

    expect read_file("out/train.csv")
      == "entity,cutoff,spend,label\n"
        + "cy,2026-01-31,\"1,5\",renewed\ncy,2026-03-31,80,\"left, for good\"\n"
    expect read_file("out/test.csv") == "entity,cutoff,spend,label\nann,2026-01-31,120,renewed\n"
    expect read_file("out/withheld.csv")
      == "line,entity,cutoff,reason\n"
        + "5,dee,2026-02-10,outcome_not_after_cutoff\n6,eve,2026-01-31,no_outcome\n"
  })
}

// Changes one byte of an input, or cuts the input off there.
test "damaged input is split or refused, and never crashes" (
  in_features: Bool,
  position: u16,
  new_byte: u8?,
) with scenarios {
  (name, text) = if in_features { ("features", features) } else { ("outcomes", outcomes) }
  var input = copy text.bytes
  index = Int(position) % input.size
  if new_byte is some(byte) { input[index] = byte } else { input.truncate(index) }
  with_tool(() => {
    write_file(name, input)
    exit_code = run_command(command).exit_code
    expect exit_code == if read_file("out/train.csv") is none { 1 } else { 0 }
  })
}
