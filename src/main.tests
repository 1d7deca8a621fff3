// These tests run the real main on a simulated machine.
import server/scenarios {
  CommandResult, check_all_or_nothing, check_concurrent, move_clock, read_file, run_command,
  write_file,
}
import time

pub const features = """
  entity,cutoff,spend
  ann,2026-01-31,120
  cy,2026-01-31,"1,5"
  cy,2026-03-31,80
  dee,2026-02-10,45
  eve,2026-01-31,10
  """

const outcomes = """
  entity,time,label
  ann,2026-02-15,renewed
  cy,2026-02-20,renewed
  cy,2026-04-20,"left, for good"
  dee,2026-02-01,churned
  """

pub const command = "features outcomes --seed 1 --out out"

pub fn with_tool(scene: fn()) {
  files = [("features", features.bytes), ("outcomes", outcomes.bytes)]
  scenarios.run(main, autostart: false, files: files, scene)
}

pub fn window_command(horizon: Str, observed_until: Str, default_label: Str = "0") -> Text {
  "{command} --horizon '{horizon}' --observed-until '{observed_until}' "
    + "--default-label '{default_label}'"
}

pub fn write_features(rows: [Str]) { write_file("features", "entity,cutoff\n{rows.join("\n")}\n") }

pub fn write_outcomes(known: [Str]) {
  write_file("outcomes", "entity,time,label\n{known.join("\n")}\n")
}

pub fn write_inputs(rows: [Str], known: [Str]) {
  write_features(rows)
  write_outcomes(known)
}

// How a run with no window ends. `withheld` has each reason and its count, in the printed order.
pub fn success(train: Int = 0, test: Int = 0, withheld: [(Str, Int)] = []) -> CommandResult {
  total = withheld.sum(((_, count)) => count)
  var stdout = "read: {train + test + total}\ntrain: {train}\ntest: {test}\nwithheld: {total}\n"
  for (reason, count) in withheld { stdout.add("  {reason}: {count}\n") }
  CommandResult { stdout }
}

pub fn window_success(
  train: Int = 0,
  test: Int = 0,
  withheld: [(Str, Int)] = [],
  defaulted: Int = 0,
  outcome_count: Int = 0,
  unmatched: Int = 0,
) -> CommandResult {
  more = "defaulted: {defaulted}\noutcomes: {outcome_count}\n  unmatched: {unmatched}\n"
  CommandResult { stdout: success(train, test, withheld).stdout + more }
}

pub fn failure(exit_code: u8, message: Str) -> CommandResult {
  CommandResult { exit_code, stderr: "label-escrow: {message}\n" }
}

pub table Padding | text: Str {
  nothing         | ""
  spaces          | "  "
  tab             | "\t"
  no_break        | "\u{a0}"
  zero_width      | "\u{200b}"
}

pub fn padded(name: Str, padding: (Padding, Padding)) -> Text {
  "{padding.0.text}{name}{padding.1.text}"
}

// The clock only moves by whole milliseconds, so this sets it to less than one after the time.
pub fn set_clock(timestamp: Str) {
  target = time.parse(timestamp) else panic("a valid timestamp")
  move_clock(target - Clock.now().round_down(1ms))
}

pub fn future_failure(until: Str) -> CommandResult {
  failure(2, "--observed-until {until} ends in the future, so the outcomes can't be complete yet")
}

// What each city's clocks are set to in early July 2026.
pub table City | zone: Str            | offset: Str {
  greenwich    | "UTC"                | "Z"
  new_york     | "America/New_York"   | "-04:00"
  st_johns     | "America/St_Johns"   | "-02:30"
  pago_pago    | "Pacific/Pago_Pago"  | "-11:00"
  kathmandu    | "Asia/Kathmandu"     | "+05:45"
  tokyo        | "Asia/Tokyo"         | "+09:00"
  kiritimati   | "Pacific/Kiritimati" | "+14:00"
}

pub type JulyDay = Int where 1 <= it <= 3

test "a run writes both sets and the report, and prints the counts" with scenarios {
  with_tool(() => {
    expect run_command(command) == CommandResult {
      stdout: "read: 5\ntrain: 2\ntest: 1\nwithheld: 2\n"
        + "  no_outcome: 1\n  outcome_not_after_cutoff: 1\n",
    }

    expect read_file("out/train.csv")
      == "entity,cutoff,spend,label\n"
        + "cy,2026-01-31,\"1,5\",renewed\ncy,2026-03-31,80,\"left, for good\"\n"
    expect read_file("out/test.csv") == "entity,cutoff,spend,label\nann,2026-01-31,120,renewed\n"
    expect read_file("out/withheld.csv")
      == "line,entity,cutoff,reason\n"
        + "5,dee,2026-02-10,outcome_not_after_cutoff\n6,eve,2026-01-31,no_outcome\n"
  })
}

// Joining exported files end to end leaves their byte-order marks at the start of rows.
test "a byte-order mark before an id doesn't make it another entity" with scenarios {
  with_tool(() => {
    write_inputs(
      ["ann,2026-01-01", "\u{feff}ann,2026-01-02"],
      ["\u{feff}ann,2026-02-01,next", "ann,2026-03-01,later"],
    )
    expect run_command(command).exit_code == 0
    expect read_file("out/train.csv") == "entity,cutoff,label\n"
    expect read_file("out/test.csv")
      == "entity,cutoff,label\nann,2026-01-01,next\n\"\u{feff}ann\",2026-01-02,next\n"
  })
}

test "an outcome dated on the cutoff's own day may still be the next one" with scenarios {
  with_tool(() => {
    write_inputs(
      ["cy,2026-03-01 10:00:00", "cy,2026-03-01", "ann,2026-03-01 10:00:00"],
      [
        "cy,2026-03-01,churned", "cy,2026-09-01,renewed", "ann,2026-03-01,renewed",
        "ann,2026-09-01,renewed",
      ],
    )
    expect run_command("{command} --assume-utc")
      == success(train: 1, test: 1, withheld: [("conflicting_labels", 1)])
    expect read_file("out/train.csv") == "entity,cutoff,label\ncy,2026-03-01,renewed\n"
    expect read_file("out/test.csv") == "entity,cutoff,label\nann,2026-03-01 10:00:00,renewed\n"
  })
}

test "a dated outcome may come before or after a timed one on the same day" with scenarios {
  with_tool(() => {
    write_inputs(
      ["cy,2026-02-01", "ann,2026-02-01"],
      [
        "cy,2026-03-01,churned", "cy,2026-03-01T09:00:00Z,renewed", "ann,2026-03-01,renewed",
        "ann,2026-03-01T09:00:00Z,renewed", "ann,2026-03-01T14:00:00Z,churned",
      ],
    )
    expect run_command("{command} --date-zone UTC")
      == success(test: 1, withheld: [("conflicting_labels", 1)])
    expect read_file("out/test.csv") == "entity,cutoff,label\nann,2026-02-01,renewed\n"
  })
}

test "with a window, a row where nothing happened gets the default label" with scenarios {
  with_tool(() => {
    write_inputs(
      [
        "cy,2026-01-31", "cy,2026-02-01", "cy,2026-03-03", "ann,2026-03-31", "ann,2026-04-01",
        "zoë,2026-04-10",
      ],
      ["cy,2026-03-03,1", "zoë,2026-04-12,1"],
    )
    expect run_command(window_command("30d", "2026-04-30")) == CommandResult {
      stdout: "read: 6\ntrain: 3\ntest: 1\nwithheld: 2\n  window_open: 2\ndefaulted: 3\n"
        + "outcomes: 2\n  unmatched: 0\n",
    }

    expect read_file("out/train.csv")
      == "entity,cutoff,label\ncy,2026-01-31,0\ncy,2026-02-01,1\ncy,2026-03-03,0\n"
    expect read_file("out/test.csv") == "entity,cutoff,label\nann,2026-03-31,0\n"
    expect read_file("out/withheld.csv")
      == "line,entity,cutoff,reason\n6,ann,2026-04-01,window_open\n7,zoë,2026-04-10,window_open\n"
  })
}

test "a window's days follow the clocks from a date, and are 24 hours from a timestamp"
    with scenarios {
  with_tool(() => {
    write_inputs(
      [
        "cy,2026-10-31", "cy,2026-10-31", "ann,2026-11-01T00:00:00-04:00", "zoë,2026-03-07",
        "zoë,2026-11-01",
      ],
      [
        "cy,2026-11-01T23:30:00-05:00,1", "ann,2026-11-01T23:30:00-05:00,1",
        "zoë,2026-03-09T00:00:00-04:00,1",
      ],
    )
    expect run_command("{window_command("1d", "2026-11-01")} --date-zone America/New_York")
      == window_success(
        train: 3,
        test: 1,
        withheld: [("window_open", 1)],
        defaulted: 2,
        outcome_count: 3,
      )
    expect read_file("out/train.csv")
      == "entity,cutoff,label\ncy,2026-10-31,1\ncy,2026-10-31,1\nzoë,2026-03-07,0\n"
  })
}

test "a window leaves out its cutoff and includes its end, to the nanosecond" with scenarios {
  with_tool(() => {
    write_inputs(
      [
        "cy,2026-03-01T10:00:00Z", "cy,2026-03-01T10:00:00.000000001Z", "ann,2026-03-01T10:00:00Z",
        "zoë,2026-03-01T10:00:00Z", "zoë,2026-02-28T00:00:00Z", "dee,2026-03-01T10:00:00Z",
      ],
      [
        "cy,2026-03-02T22:00:00Z,1", "ann,2026-03-01T10:00:00Z,1",
        "ann,2026-03-02T22:00:00.000000001Z,1", "zoë,2026-03-02T09:00:00Z,1",
        "zoë,2026-03-02T09:00:00Z,2", "dee,2026-03-02T09:00:00Z,",
      ],
    )
    expect run_command(window_command("36h", "2026-03-02T23:00:00+01:00")) == window_success(
      train: 2,
      test: 1,
      withheld: [("blank_label", 1), ("conflicting_labels", 1), ("window_open", 1)],
      defaulted: 2,
      outcome_count: 6,
    )
    expect read_file("out/train.csv")
      == "entity,cutoff,label\ncy,2026-03-01T10:00:00Z,1\nzoë,2026-02-28T00:00:00Z,0\n"
  })
}

test "a row's own faults come before its window, which may run past the calendar" with scenarios {
  with_tool(() => {
    write_inputs(["cy,9999-12-01", "cy,2026-01-01,extra", ",9999-12-01", "ann,soon"], [])
    expect run_command(window_command("99999d", "2026-06-30")) == window_success(withheld: [
      ("bad_cutoff", 1),
      ("blank_entity", 1),
      ("window_open", 1),
      ("wrong_cell_count", 1),
    ])
  })
}

test "a row is withheld once its entity has had exactly the final label" with scenarios {
  with_tool(() => {
    write_inputs(
      ["cy,2026-01-31", "cy,2026-02-01", "cy,2026-03-03", "cy,2026-04-15", "ann,2026-01-31"],
      [
        "cy,2026-01-10,renewed", "cy,2026-03-03,churned", "cy,2026-03-20,renewed",
        "ann,2026-01-05,Churned",
      ],
    )
    expect run_command("{window_command("30d", "2026-04-30", "stayed")} --final-label churned")
      == window_success(
        train: 2,
        test: 1,
        withheld: [("already_ended", 1), ("window_open", 1)],
        defaulted: 2,
        outcome_count: 4,
      )
    expect read_file("out/train.csv")
      == "entity,cutoff,label\ncy,2026-01-31,stayed\ncy,2026-02-01,churned\n"
    expect read_file("out/withheld.csv")
      == "line,entity,cutoff,reason\n4,cy,2026-03-03,already_ended\n5,cy,2026-04-15,window_open\n"
  })
}

test "every --final-label ends a story, and two of them can still conflict" with scenarios {
  labels = each(["churned", "closed", "closed"], ["closed", "churned", "left,Closed"])
  endings = labels.map(label => "--final-label {label}").join(" ")
  with_tool(() => {
    write_inputs(
      ["cy,2026-01-31", "ann,2026-01-31", "dee,2026-01-31", "flo,2026-01-31", "eve,2026-01-31"],
      [
        "cy,2026-01-10,churned", "ann,2026-01-20,closed", "dee,2026-01-20,Closed",
        "flo,2026-02-10,churned", "flo,2026-02-10,closed", "eve,2026-02-10,closed",
      ],
    )
    expect run_command("{window_command("30d", "2026-06-30")} {endings}") == window_success(
      train: 1,
      test: 1,
      withheld: [("already_ended", 2), ("conflicting_labels", 1)],
      defaulted: 1,
      outcome_count: 6,
    )
    expect read_file("out/withheld.csv")
      == "line,entity,cutoff,reason\n2,cy,2026-01-31,already_ended\n"
        + "3,ann,2026-01-31,already_ended\n5,flo,2026-01-31,conflicting_labels\n"
  })
}

test "whitespace doesn't hide the final label, in an outcome or in the option" with scenarios {
  with_tool(() => {
    write_features(["cy,2026-01-31", "ann,2026-01-31", "dee,2026-01-31"])
    write_file(
      "outcomes",
      "entity, time, label\ncy, 2026-01-10, 1\nann,2026-01-31,1\ndee, 2026-02-10, 1\n",
    )
    ending = "--final-label '{each("1", "1 ", " 1")}'"
    expect run_command("{window_command("30d", "2026-06-30")} {ending}")
      == window_success(train: 1, withheld: [("already_ended", 2)], outcome_count: 3)
    expect read_file("out/train.csv") == "entity,cutoff,label\ndee,2026-01-31,1\n"
  })
}

test "a label is compared and written without the whitespace around it" with scenarios {
  with_tool(() => {
    write_inputs(
      ["cy,2026-01-31", "ann,2026-01-31", "dee,2026-01-31", "flo,2026-01-31", "bo,2026-01-31"],
      [
        "cy, 2026-02-10, 1",
        "cy,2026-02-10,1",
        "ann,2026-02-10,yes\u{a0}",
        "ann,2026-02-10,\u{200b}yes",
        "dee,2026-02-10,not now",
        "dee,2026-02-10,not  now",
        "flo,2026-02-10, not  now ",
        "bo,2026-02-10, ",
      ],
    )
    expect run_command(command)
      == success(train: 2, test: 1, withheld: [("blank_label", 1), ("conflicting_labels", 1)])
    expect read_file("out/train.csv")
      == "entity,cutoff,label\ncy,2026-01-31,1\nflo,2026-01-31,not  now\n"
    expect read_file("out/test.csv") == "entity,cutoff,label\nann,2026-01-31,yes\n"
  })
}

test "a date on a window's edge can end a story or conflict, but gives no label" with scenarios {
  timed = ["cy", "ann", "zoë", "dee", "eve", "flo"].map(entity => "{entity},2026-03-01 10:00:00")
  with_tool(() => {
    write_inputs(
      [timed.join("\n"), "cy,2026-03-01", "ann,2026-03-01"],
      [
        "cy,2026-03-08,1", "ann,2026-03-01,1", "zoë,2026-03-01,1", "zoë,2026-03-04,1",
        "zoë,2026-03-08,2", "dee,2026-03-01,1", "dee,2026-03-04,2", "eve,2026-03-08,0",
        "flo,2026-03-01,gone",
      ],
    )
    expect run_command("{window_command("7d", "2026-03-31")} --final-label gone --assume-utc")
      == window_success(
        train: 2,
        test: 1,
        withheld: [("already_ended", 1), ("conflicting_labels", 1), ("outcome_on_edge", 3)],
        defaulted: 1,
        outcome_count: 9,
      )
    expect read_file("out/train.csv")
      == "entity,cutoff,label\nzoë,2026-03-01 10:00:00,1\ncy,2026-03-01,1\n"
  })
}

test "the default label is written exactly as it was given" with scenarios {
  (label, cell) = each((" a b ", " a b "), ("-1", "-1"), (`a,"b"`, `"a,""b"""`), ("zoë", "zoë"))
  with_tool(() => {
    write_inputs(["cy,2026-03-01"], [])
    expect run_command(window_command("1d", "2026-03-02", label)).exit_code == 0
    expect read_file("out/train.csv") == "entity,cutoff,label\ncy,2026-03-01,{cell}\n"
  })
}

test "a date that the zone skipped counts toward the horizon" with scenarios {
  with_tool(() => {
    write_inputs(["cy,2011-12-29", "ann,2011-12-29"], ["cy,2011-12-31,1", "ann,2012-01-01,1"])
    expect run_command("{window_command("2d", "2012-01-31")} --date-zone Pacific/Apia")
      == window_success(train: 1, test: 1, defaulted: 1, outcome_count: 2)
    expect read_file("out/train.csv") == "entity,cutoff,label\ncy,2011-12-29,1\n"
  })
}

test "an outcome whose id has other capitals is only found with --ignore-id-case" with scenarios {
  (flag, label, defaulted, unmatched) = each(("--ignore-id-case", 1, 1, 0), ("", 0, 3, 2))
  with_tool(() => {
    write_inputs(
      ["cy,2026-01-31", "ann,2026-01-31", "Dee,2026-01-31"],
      ["CY,2026-02-10,1", "Ann,2026-02-20,1"],
    )
    expect run_command("{window_command("30d", "2026-04-30")} {flag}") == window_success(
      train: 2,
      test: 1,
      defaulted: defaulted,
      outcome_count: 2,
      unmatched: unmatched,
    )
    expect read_file("out/train.csv")
      == "entity,cutoff,label\ncy,2026-01-31,{label}\nDee,2026-01-31,0\n"
    expect read_file("out/test.csv") == "entity,cutoff,label\nann,2026-01-31,{label}\n"
  })
}

test "the outcomes of all spellings are taken together, and no id is rewritten" with scenarios {
  with_tool(() => {
    write_inputs(
      [
        "cy,2026-01-31", "Flo,2026-01-31", "dee,2026-03-01", "ann,2026-01-31", "ZOë,2026-01-31",
        "ZOË,2026-01-31",
      ],
      [
        "cy,2026-02-10,yes",
        "Cy,2026-02-10,Yes",
        "Flo,2026-02-20,yes",
        "flo,2026-02-05,",
        "DEE,2026-02-01,yes",
        "ann,2026-02-20,second",
        " ANN ,2026-02-10,first",
        "zoë,2026-02-10,yes",
      ],
    )
    expect run_command("{command} --ignore-id-case") == success(train: 1, test: 1, withheld: [
      ("blank_label", 1),
      ("conflicting_labels", 1),
      ("no_outcome", 1),
      ("outcome_not_after_cutoff", 1),
    ])
    expect read_file("out/train.csv") == "entity,cutoff,label\nZOë,2026-01-31,yes\n"
    expect read_file("out/test.csv") == "entity,cutoff,label\nann,2026-01-31,first\n"
    expect read_file("out/withheld.csv")
      == "line,entity,cutoff,reason\n2,cy,2026-01-31,conflicting_labels\n"
        + "3,Flo,2026-01-31,blank_label\n4,dee,2026-03-01,outcome_not_after_cutoff\n"
        + "7,ZOË,2026-01-31,no_outcome\n"
  })
}

test "a window's reasons see every spelling, but the final label keeps its case" with scenarios {
  options = "--ignore-id-case --date-zone UTC --final-label churned"
  with_tool(() => {
    write_inputs(
      ["cy,2026-01-31", "ann,2026-01-31", "DEE,2026-01-31T12:00:00Z", "flo,2026-04-15"],
      [
        "CY,2026-01-10,churned", "cy,2026-02-10,renewed", "ANN,2026-01-05,Churned",
        "dee,2026-03-02,renewed", "FLO,2026-04-16,churned",
      ],
    )
    expect run_command("{window_command("30d", "2026-04-30", "stayed")} {options}")
      == window_success(
        test: 1,
        withheld: [("already_ended", 1), ("outcome_on_edge", 1), ("window_open", 1)],
        defaulted: 1,
        outcome_count: 5,
      )
  })
}

test "--ignore-id-case ignores no other difference, nor the case of a column" with scenarios {
  with_tool(() => {
    write_file("features", "Entity,cutoff\ncy,2026-01-31\n")
    expect run_command("{command} --ignore-id-case")
      == failure(1, "features: there's no column called entity")

    write_inputs(
      ["a@b,2026-01-31", "x[1],2026-01-31", "7,2026-01-31"],
      ["A`B,2026-02-10,1", `X{1},2026-02-10,1`, "007,2026-02-10,1"],
    )
    expect run_command("{command} --ignore-id-case") == success(withheld: [("no_outcome", 3)])
  })
}

// Without the flag, seed 1 puts ann in the test set, and Ann and ANN in the training set.
test "with --ignore-id-case, an id goes to the set of its lowercase spelling" with scenarios {
  (flag, train, tested) =
    each(("--ignore-id-case", "", "Ann,2026-01-31,1\n"), ("", "Ann,2026-01-31,1\n", ""))
  with_tool(() => {
    write_inputs(["Ann,2026-01-31", "ann,2026-03-31"], ["Ann,2026-02-10,1"])
    expect run_command("{command} {flag}").exit_code == 0
    expect read_file("out/train.csv") == "entity,cutoff,label\n{train}"
    expect read_file("out/test.csv") == "entity,cutoff,label\n{tested}"
  })
}

test "with --ignore-id-case, all spellings go to one set, and each row keeps its own"
    with scenarios {
  with_tool(() => {
    write_inputs(
      ["ann,2026-01-01", "Ann,2026-02-01", "Bo,2026-01-01", "ANN,2026-02-15", "bo,2026-02-01"],
      ["aNN,2026-03-01,1", "BO,2026-03-01,0"],
    )
    expect run_command("{command} --ignore-id-case") == success(train: 2, test: 3)
    expect read_file("out/train.csv") == "entity,cutoff,label\nBo,2026-01-01,0\nbo,2026-02-01,0\n"
    expect read_file("out/test.csv")
      == "entity,cutoff,label\nann,2026-01-01,1\nAnn,2026-02-01,1\nANN,2026-02-15,1\n"
  })
}

test "with a window, the outcomes that match no usable row are counted" with scenarios {
  with_tool(() => {
    write_inputs(
      ["7,2026-01-31", "cy,2026-06-15", "dee,soon", "flo,2026-01-31,extra"],
      [
        "7.0,2026-02-10,1", "7.0,2026-02-10,1", "", "cy,2026-08-01,", "dee,2026-02-10,1",
        "flo,2026-02-10,1", "7,2025-01-01,1",
      ],
    )
    expect run_command(window_command("30d", "2026-06-30")) == window_success(
      test: 1,
      withheld: [("bad_cutoff", 1), ("window_open", 1), ("wrong_cell_count", 1)],
      defaulted: 1,
      outcome_count: 6,
      unmatched: 4,
    )
  })
}

test "with --ignore-id-case, an outcome matches a row whatever its case of A to Z" with scenarios {
  with_tool(() => {
    write_inputs(
      ["Ann,2026-01-31", "Eve,2026-01-31", "zoë,2026-01-31"],
      ["ANN,2026-02-10,1", "eve,2026-05-10,1", "ZOË,2026-02-10,1"],
    )
    expect run_command("{window_command("30d", "2026-06-30")} --ignore-id-case")
      == window_success(train: 1, test: 2, defaulted: 2, outcome_count: 3, unmatched: 1)
  })
}

test "an --observed-until that ends in the future is refused before either file is read"
    with scenarios {
  until = each("2027-12-31", "2926-06-30", "9999-12-31", "2027-01-07", "2027-01-07T12:00:01Z")
  with_tool(() => {
    write_inputs(["cy,2027-01-05"], [each("", "cy,soon,1")])
    set_clock("2027-01-07T12:00:00Z")
    expect run_command(window_command("90d", until)) == future_failure(until)
    expect read_file("out/train.csv") is none
  })
}

test "yesterday can have been observed, and cutoffs and outcomes can be in the future"
    with scenarios {
  with_tool(() => {
    write_inputs(["cy,2027-01-05", "cy,2926-01-01"], ["cy,2926-06-30,1"])
    set_clock("2027-01-07T00:00:00Z")
    expect run_command(window_command("1d", "2027-01-06")).exit_code == 0
    expect read_file("out/train.csv") == "entity,cutoff,label\ncy,2027-01-05,0\n"
    expect read_file("out/withheld.csv")
      == "line,entity,cutoff,reason\n3,cy,2926-01-01,window_open\n"
  })
}

type Hour = Int where 0 <= it <= 23

// With no hour, --observed-until is a date.
test "wherever the user is, --observed-until is accepted just when it's over by their clock" (
  city: City,
  today: JulyDay,
  hour: Hour,
  until_day: JulyDay,
  until_hour: Hour?,
) with scenarios {
  within_day = until_hour.map(at => "T{at.zero_pad(2)}:00:00{city.offset}") else ""
  until = "2026-07-0{until_day}{within_day}"
  with_tool(() => {
    write_inputs(["cy,2026-06-01"], [])
    set_clock("2026-07-0{today}T{hour.zero_pad(2)}:{each("00:00", "59:59")}{city.offset}")
    ran = run_command("{window_command("1d", until)} --date-zone {city.zone}")
    if (until_day, until_hour else 24) <= (today, hour) {
      expect ran.exit_code == 0
    } else {
      expect ran == future_failure(until) and read_file("out/train.csv") is none
    }
  })
}

test "labels that are blank in different ways agree, and conflict with any other" with scenarios {
  with_tool(() => {
    write_inputs(
      ["cy,2026-01-31", "ann,2026-01-31", "dee,2026-01-31"],
      [
        "cy,2026-02-10,",
        "cy,2026-02-10,\t\u{200b}",
        "ann,2026-02-10, ",
        "ann,2026-02-10,1",
        "dee,2026-02-10,0",
      ],
    )
    expect run_command(window_command("30d", "2026-06-30")) == window_success(
      train: 1,
      withheld: [("blank_label", 1), ("conflicting_labels", 1)],
      outcome_count: 5,
    )
    expect read_file("out/withheld.csv")
      == "line,entity,cutoff,reason\n2,cy,2026-01-31,blank_label\n"
        + "3,ann,2026-01-31,conflicting_labels\n"
  })
}

test "neither an earlier run nor an input is ever overwritten" with scenarios {
  with_tool(() => {
    expect run_command(command).exit_code == 0
    first_train = read_file("out/train.csv")
    for name in ["out", "features"] {
      expect run_command("features outcomes --seed 2 --out {name}")
        == failure(3, "{name} already exists, so give --out a new or empty folder")
    }

    expect read_file("out/train.csv") == first_train and read_file("features") == features
  })
}

test "whatever fails, the three files all appear or none does" with scenarios {
  with_tool(() => check_all_or_nothing(command))
}

test "two runs with different seeds never mix their files" with scenarios {
  with_tool(() => check_concurrent(command, "features outcomes --seed 2 --out out", busy: [
    "in progress",
  ]))
}

// Changes one byte of an input, or cuts the input off there.
test "damaged input is split or refused, and never crashes" (
  in_features: Bool,
  position: u16,
  new_byte: u8?,
) with scenarios {
  (name, text) = if in_features { ("features", features) } else { ("outcomes", outcomes) }
  var input = copy text.bytes
  index = Int(position) % input.size
  if new_byte is some(byte) { input[index] = byte } else { input.truncate(index) }
  with_tool(() => {
    write_file(name, input)
    exit_code = run_command(command).exit_code
    expect exit_code == if read_file("out/train.csv") is none { 1 } else { 0 }
  })
}
