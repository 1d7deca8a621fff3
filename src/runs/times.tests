// Tests how dates and timestamps are read, and when a run may have both.
import time
import server/scenarios { CommandResult, read_file, run_command }
import ../main {
  City, JulyDay, command, failure, success, window_command, window_success, with_tool,
  write_features, write_inputs, write_outcomes,
}

test "times with no offset are only read with --assume-utc" with scenarios {
  with_tool(() => {
    write_features(["cy,2026-01-31 09:00:00"])
    expect run_command("features outcomes --seed 1 --out strict").stdout.contains("bad_cutoff: 1")

    write_outcomes(["cy,2026-01-31 09:00:01,1"])
    expect run_command(command).exit_code == 1
    expect run_command("{command} --assume-utc").exit_code == 0
    expect read_file("out/train.csv") == "entity,cutoff,label\ncy,2026-01-31 09:00:00,1\n"
  })
}

test "with both options, a date is in the zone, and a time with no offset is UTC" with scenarios {
  with_tool(() => {
    write_inputs(
      ["cy,2026-01-31", "ann,2026-01-31"],
      ["cy,2026-01-31 15:00:00,1", "ann,2026-01-31 14:59:59,1"],
    )
    expect run_command("{command} --date-zone Asia/Tokyo --assume-utc")
      == success(train: 1, withheld: [("outcome_not_after_cutoff", 1)])
    expect read_file("out/train.csv") == "entity,cutoff,label\ncy,2026-01-31,1\n"
  })
}

test "a dated cutoff ends at its zone's midnight, with daylight saving" with scenarios {
  with_tool(() => {
    write_inputs(
      ["cy,2026-03-01", "ann,2026-03-08", "ann,2026-11-01"],
      [
        "cy,2026-03-01T19:00:00-05:00,churned", "ann,2026-03-09T03:59:59Z,churned",
        "ann,2026-03-09T04:00:00Z,renewed", "ann,2026-11-02T04:30:00Z,churned",
      ],
    )
    expect run_command("{command} --date-zone America/New_York")
      == success(test: 1, withheld: [("outcome_not_after_cutoff", 2)])
    expect read_file("out/test.csv") == "entity,cutoff,label\nann,2026-03-08,renewed\n"
  })
}

test "a dated outcome starts at its zone's midnight" with scenarios {
  with_tool(() => {
    write_inputs(
      ["cy,2026-03-02T08:00:00+09:00", "ann,2026-03-01T23:59:59+09:00", "ann,2026-03-01 12:00:00"],
      ["cy,2026-03-02,churned", "ann,2026-03-02,renewed"],
    )
    expect run_command("{command} --date-zone Asia/Tokyo")
      == success(test: 1, withheld: [("bad_cutoff", 1), ("outcome_not_after_cutoff", 1)])
    expect read_file("out/test.csv")
      == "entity,cutoff,label\nann,2026-03-01T23:59:59+09:00,renewed\n"
  })
}

test "a skipped date withholds a feature row, and refuses the outcomes" with scenarios {
  with_tool(() => {
    write_features(["cy,2011-12-30"])
    expect run_command("features outcomes --seed 1 --out kept --date-zone Pacific/Apia").exit_code
      == 0
    expect read_file("kept/withheld.csv")
      == "line,entity,cutoff,reason\n2,cy,2011-12-30,bad_cutoff\n"

    write_outcomes(["cy,2011-12-30,1"])
    expect run_command("{command} --date-zone Pacific/Apia")
      == failure(1, "outcomes: line 2: the time isn't like 2026-03-01 or 2026-03-01T09:30:00Z")
  })
}

fn mix_failure(date: Str, timestamp: Str) -> CommandResult {
  advice = "so give the dates' time zone with --date-zone"
  failure(1, "{date} has a date and {timestamp} has a timestamp, {advice}")
}

test "a row dated in local days doesn't get the label of that same evening" with scenarios {
  with_tool(() => {
    write_inputs(["cy,2026-03-01"], ["cy,2026-03-01T19:00:00-05:00,churned"])
    unzoned = run_command(command)
    expect read_file("out/train.csv") is none
    expect unzoned.exit_code == 1
      and unzoned.stdout == ""
      and unzoned.stderr.contains("--date-zone")

    expect run_command("{command} --date-zone America/New_York")
      == success(withheld: [("outcome_not_after_cutoff", 1)])
  })
}

test "a mix is refused in either file or across them, unless an option gives the zone"
    with scenarios {
  (day, noon) = ("2026-03-01", "2026-03-01T12:00:00Z")
  (rows, known, date, timestamp) = each(
    ("cy,{day}", "cy,{noon},1", "features: line 2", "outcomes: line 2"),
    ("\ncy,{noon}", "cy,{day},1", "outcomes: line 2", "features: line 3"),
    ("cy,{noon}\nann, {day}", "", "features: line 3", "features: line 2"),
    ("", "dee,{day},\"1\n2\"\ncy,{noon},1\nann,{day},1", "outcomes: line 2", "outcomes: line 4"),
  )
  with_tool(() => {
    write_inputs([rows], [known])
    expect run_command(command) == mix_failure(date, timestamp)
    expect read_file("out/train.csv") is none
    expect run_command("{command} {each("--assume-utc", "--date-zone UTC")}").exit_code == 0
  })
}

test "a row that's withheld for its own fault doesn't make a mix" with scenarios {
  with_tool(() => {
    write_inputs(
      [
        "cy,2026-03-01",
        ",2026-03-01T10:00:00Z",
        "ann,2026-03-01T10:00:00Z,extra",
        "ann,2026-03-01 10:00:00",
      ],
      ["cy,2026-03-01,churned", "cy,2026-03-02,renewed"],
    )
    expect run_command(command) == success(train: 1, withheld: [
      ("bad_cutoff", 1),
      ("blank_entity", 1),
      ("wrong_cell_count", 1),
    ])
    expect read_file("out/train.csv") == "entity,cutoff,label\ncy,2026-03-01,renewed\n"
  })
}

test "--observed-until counts toward a mix, after both files" with scenarios {
  (day, noon, option) = ("2026-03-01", "2026-03-01T10:00:00Z", "--observed-until")
  (cutoff, known, until, date, timestamp) = each(
    (noon, "2026-03-02T10:00:00Z", "2026-03-31", option, "features: line 2"),
    (noon, noon, " {day} ", option, "features: line 2"),
    ("soon", day, noon, "outcomes: line 2", option),
    (noon, day, day, "outcomes: line 2", "features: line 2"),
  )
  with_tool(() => {
    write_inputs(["cy,{cutoff}"], ["cy,{known},1"])
    windowed = window_command("7d", until)
    expect run_command(windowed) == mix_failure(date, timestamp)
    expect read_file("out/train.csv") is none
    expect run_command("{windowed} {each("--assume-utc", "--date-zone UTC")}").exit_code == 0
  })
}

test "--observed-until is read with the run's options, and hours don't make a mix" with scenarios {
  (until, options) = each(("2026-03-02", ""), ("2026-03-03 00:00:00", "--assume-utc"))
  with_tool(() => {
    write_inputs(["cy,2026-03-01", "cy,2026-03-02"], [])
    expect run_command("{window_command("24h", until)} {options}")
      == window_success(train: 1, withheld: [("window_open", 1)], defaulted: 1)
  })
}

test "wherever the user is, a date and a timestamp give a label only across a local midnight" (
  city: City,
  cutoff_day: JulyDay,
  outcome_day: JulyDay,
  clock: time.TimeOfDay,
  cutoff_is_date: Bool,
) with scenarios {
  within_day = "T{clock}{city.offset}"
  cutoff = "2026-07-0{cutoff_day}{if cutoff_is_date { "" } else { within_day }}"
  outcome = "2026-07-0{outcome_day}{if cutoff_is_date { within_day } else { "" }}"
  with_tool(() => {
    write_inputs(["cy,{cutoff}"], ["cy,{outcome},1"])

    // Until it's told the zone, no answer is right for every place.
    expect run_command(command).exit_code == 1 and read_file("out/train.csv") is none

    expect run_command("{command} --date-zone {city.zone}").exit_code == 0
    labeled = if cutoff_day < outcome_day { "cy,{cutoff},1\n" } else { "" }
    expect read_file("out/train.csv") == "entity,cutoff,label\n{labeled}"
  })
}
