// Tests where a window ends, its default and final labels, its counts, and the clock.
import server/scenarios { CommandResult, read_file, run_command, write_file }
import ../main {
  City, JulyDay, future_failure, set_clock, window_command, window_success, with_tool,
  write_features, write_inputs,
}

test "with a window, a row where nothing happened gets the default label" with scenarios {
  with_tool(() => {
    write_inputs(
      [
        "cy,2026-01-31", "cy,2026-02-01", "cy,2026-03-03", "ann,2026-03-31", "ann,2026-04-01",
        "zoë,2026-04-10",
      ],
      ["cy,2026-03-03,1", "zoë,2026-04-12,1"],
    )
    expect run_command(window_command("30d", "2026-04-30")) == CommandResult {
      stdout: "read: 6\ntrain: 3\ntest: 1\nwithheld: 2\n  window_open: 2\ndefaulted: 3\n"
        + "outcomes: 2\n  unmatched: 0\n",
    }

    expect read_file("out/train.csv")
      == "entity,cutoff,label\ncy,2026-01-31,0\ncy,2026-02-01,1\ncy,2026-03-03,0\n"
    expect read_file("out/test.csv") == "entity,cutoff,label\nann,2026-03-31,0\n"
    expect read_file("out/withheld.csv")
      == "line,entity,cutoff,reason\n6,ann,2026-04-01,window_open\n7,zoë,2026-04-10,window_open\n"
  })
}

test "the default label is written exactly as it was given" with scenarios {
  (label, cell) = each((" a b ", " a b "), ("-1", "-1"), (`a,"b"`, `"a,""b"""`), ("zoë", "zoë"))
  with_tool(() => {
    write_inputs(["cy,2026-03-01"], [])
    expect run_command(window_command("1d", "2026-03-02", label)).exit_code == 0
    expect read_file("out/train.csv") == "entity,cutoff,label\ncy,2026-03-01,{cell}\n"
  })
}

test "a window leaves out its cutoff and includes its end, to the nanosecond" with scenarios {
  with_tool(() => {
    write_inputs(
      [
        "cy,2026-03-01T10:00:00Z", "cy,2026-03-01T10:00:00.000000001Z", "ann,2026-03-01T10:00:00Z",
        "zoë,2026-03-01T10:00:00Z", "zoë,2026-02-28T00:00:00Z", "dee,2026-03-01T10:00:00Z",
      ],
      [
        "cy,2026-03-02T22:00:00Z,1", "ann,2026-03-01T10:00:00Z,1",
        "ann,2026-03-02T22:00:00.000000001Z,1", "zoë,2026-03-02T09:00:00Z,1",
        "zoë,2026-03-02T09:00:00Z,2", "dee,2026-03-02T09:00:00Z,",
      ],
    )
    expect run_command(window_command("36h", "2026-03-02T23:00:00+01:00")) == window_success(
      train: 2,
      test: 1,
      withheld: [("blank_label", 1), ("conflicting_labels", 1), ("window_open", 1)],
      defaulted: 2,
      outcome_count: 6,
    )
    expect read_file("out/train.csv")
      == "entity,cutoff,label\ncy,2026-03-01T10:00:00Z,1\nzoë,2026-02-28T00:00:00Z,0\n"
  })
}

test "a window's days follow the clocks from a date, and are 24 hours from a timestamp"
    with scenarios {
  with_tool(() => {
    write_inputs(
      [
        "cy,2026-10-31", "cy,2026-10-31", "ann,2026-11-01T00:00:00-04:00", "zoë,2026-03-07",
        "zoë,2026-11-01",
      ],
      [
        "cy,2026-11-01T23:30:00-05:00,1", "ann,2026-11-01T23:30:00-05:00,1",
        "zoë,2026-03-09T00:00:00-04:00,1",
      ],
    )
    expect run_command("{window_command("1d", "2026-11-01")} --date-zone America/New_York")
      == window_success(
        train: 3,
        test: 1,
        withheld: [("window_open", 1)],
        defaulted: 2,
        outcome_count: 3,
      )
    expect read_file("out/train.csv")
      == "entity,cutoff,label\ncy,2026-10-31,1\ncy,2026-10-31,1\nzoë,2026-03-07,0\n"
  })
}

test "a date that the zone skipped counts toward the horizon" with scenarios {
  with_tool(() => {
    write_inputs(["cy,2011-12-29", "ann,2011-12-29"], ["cy,2011-12-31,1", "ann,2012-01-01,1"])
    expect run_command("{window_command("2d", "2012-01-31")} --date-zone Pacific/Apia")
      == window_success(train: 1, test: 1, defaulted: 1, outcome_count: 2)
    expect read_file("out/train.csv") == "entity,cutoff,label\ncy,2011-12-29,1\n"
  })
}

test "a row's own faults come before its window, which may run past the calendar" with scenarios {
  with_tool(() => {
    write_inputs(["cy,9999-12-01", "cy,2026-01-01,extra", ",9999-12-01", "ann,soon"], [])
    expect run_command(window_command("99999d", "2026-06-30")) == window_success(withheld: [
      ("bad_cutoff", 1),
      ("blank_entity", 1),
      ("window_open", 1),
      ("wrong_cell_count", 1),
    ])
  })
}

test "a date on a window's edge can end a story or conflict, but gives no label" with scenarios {
  timed = ["cy", "ann", "zoë", "dee", "eve", "flo"].map(entity => "{entity},2026-03-01 10:00:00")
  with_tool(() => {
    write_inputs(
      [timed.join("\n"), "cy,2026-03-01", "ann,2026-03-01"],
      [
        "cy,2026-03-08,1", "ann,2026-03-01,1", "zoë,2026-03-01,1", "zoë,2026-03-04,1",
        "zoë,2026-03-08,2", "dee,2026-03-01,1", "dee,2026-03-04,2", "eve,2026-03-08,0",
        "flo,2026-03-01,gone",
      ],
    )
    expect run_command("{window_command("7d", "2026-03-31")} --final-label gone --assume-utc")
      == window_success(
        train: 2,
        test: 1,
        withheld: [("already_ended", 1), ("conflicting_labels", 1), ("outcome_on_edge", 3)],
        defaulted: 1,
        outcome_count: 9,
      )
    expect read_file("out/train.csv")
      == "entity,cutoff,label\nzoë,2026-03-01 10:00:00,1\ncy,2026-03-01,1\n"
  })
}

test "a row is withheld once its entity has had exactly the final label" with scenarios {
  with_tool(() => {
    write_inputs(
      ["cy,2026-01-31", "cy,2026-02-01", "cy,2026-03-03", "cy,2026-04-15", "ann,2026-01-31"],
      [
        "cy,2026-01-10,renewed", "cy,2026-03-03,churned", "cy,2026-03-20,renewed",
        "ann,2026-01-05,Churned",
      ],
    )
    expect run_command("{window_command("30d", "2026-04-30", "stayed")} --final-label churned")
      == window_success(
        train: 2,
        test: 1,
        withheld: [("already_ended", 1), ("window_open", 1)],
        defaulted: 2,
        outcome_count: 4,
      )
    expect read_file("out/train.csv")
      == "entity,cutoff,label\ncy,2026-01-31,stayed\ncy,2026-02-01,churned\n"
    expect read_file("out/withheld.csv")
      == "line,entity,cutoff,reason\n4,cy,2026-03-03,already_ended\n5,cy,2026-04-15,window_open\n"
  })
}

test "every --final-label ends a story, and two of them can still conflict" with scenarios {
  labels = each(["churned", "closed", "closed"], ["closed", "churned", "left,Closed"])
  endings = labels.map(label => "--final-label {label}").join(" ")
  with_tool(() => {
    write_inputs(
      ["cy,2026-01-31", "ann,2026-01-31", "dee,2026-01-31", "flo,2026-01-31", "eve,2026-01-31"],
      [
        "cy,2026-01-10,churned", "ann,2026-01-20,closed", "dee,2026-01-20,Closed",
        "flo,2026-02-10,churned", "flo,2026-02-10,closed", "eve,2026-02-10,closed",
      ],
    )
    expect run_command("{window_command("30d", "2026-06-30")} {endings}") == window_success(
      train: 1,
      test: 1,
      withheld: [("already_ended", 2), ("conflicting_labels", 1)],
      defaulted: 1,
      outcome_count: 6,
    )
    expect read_file("out/withheld.csv")
      == "line,entity,cutoff,reason\n2,cy,2026-01-31,already_ended\n"
        + "3,ann,2026-01-31,already_ended\n5,flo,2026-01-31,conflicting_labels\n"
  })
}

test "whitespace doesn't hide the final label, in an outcome or in the option" with scenarios {
  with_tool(() => {
    write_features(["cy,2026-01-31", "ann,2026-01-31", "dee,2026-01-31"])
    write_file(
      "outcomes",
      "entity, time, label\ncy, 2026-01-10, 1\nann,2026-01-31,1\ndee, 2026-02-10, 1\n",
    )
    ending = "--final-label '{each("1", "1 ", " 1")}'"
    expect run_command("{window_command("30d", "2026-06-30")} {ending}")
      == window_success(train: 1, withheld: [("already_ended", 2)], outcome_count: 3)
    expect read_file("out/train.csv") == "entity,cutoff,label\ndee,2026-01-31,1\n"
  })
}

test "with a window, the outcomes that match no usable row are counted" with scenarios {
  with_tool(() => {
    write_inputs(
      ["7,2026-01-31", "cy,2026-06-15", "dee,soon", "flo,2026-01-31,extra"],
      [
        "7.0,2026-02-10,1", "7.0,2026-02-10,1", "", "cy,2026-08-01,", "dee,2026-02-10,1",
        "flo,2026-02-10,1", "7,2025-01-01,1",
      ],
    )
    expect run_command(window_command("30d", "2026-06-30")) == window_success(
      test: 1,
      withheld: [("bad_cutoff", 1), ("window_open", 1), ("wrong_cell_count", 1)],
      defaulted: 1,
      outcome_count: 6,
      unmatched: 4,
    )
  })
}

test "an --observed-until that ends in the future is refused before either file is read"
    with scenarios {
  until = each("2027-12-31", "2926-06-30", "9999-12-31", "2027-01-07", "2027-01-07T12:00:01Z")
  with_tool(() => {
    write_inputs(["cy,2027-01-05"], [each("", "cy,soon,1")])
    set_clock("2027-01-07T12:00:00Z")
    expect run_command(window_command("90d", until)) == future_failure(until)
    expect read_file("out/train.csv") is none
  })
}

test "yesterday can have been observed, and cutoffs and outcomes can be in the future"
    with scenarios {
  with_tool(() => {
    write_inputs(["cy,2027-01-05", "cy,2926-01-01"], ["cy,2926-06-30,1"])
    set_clock("2027-01-07T00:00:00Z")
    expect run_command(window_command("1d", "2027-01-06")).exit_code == 0
    expect read_file("out/train.csv") == "entity,cutoff,label\ncy,2027-01-05,0\n"
    expect read_file("out/withheld.csv")
      == "line,entity,cutoff,reason\n3,cy,2926-01-01,window_open\n"
  })
}

type Hour = Int where 0 <= it <= 23

// With no hour, --observed-until is a date.
test "wherever the user is, --observed-until is accepted just when it's over by their clock" (
  city: City,
  today: JulyDay,
  hour: Hour,
  until_day: JulyDay,
  until_hour: Hour?,
) with scenarios {
  within_day = until_hour.map(at => "T{at.zero_pad(2)}:00:00{city.offset}") else ""
  until = "2026-07-0{until_day}{within_day}"
  with_tool(() => {
    write_inputs(["cy,2026-06-01"], [])
    set_clock("2026-07-0{today}T{hour.zero_pad(2)}:{each("00:00", "59:59")}{city.offset}")
    ran = run_command("{window_command("1d", until)} --date-zone {city.zone}")
    if (until_day, until_hour else 24) <= (today, hour) {
      expect ran.exit_code == 0
    } else {
      expect ran == future_failure(until) and read_file("out/train.csv") is none
    }
  })
}
