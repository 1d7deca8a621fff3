// Tests which outcome gives a row its label, and when labels agree.
import server/scenarios { read_file, run_command }
import ../main { command, success, window_command, window_success, with_tool, write_inputs }

test "an outcome dated on the cutoff's own day may still be the next one" with scenarios {
  with_tool(() => {
    write_inputs(
      ["cy,2026-03-01 10:00:00", "cy,2026-03-01", "ann,2026-03-01 10:00:00"],
      [
        "cy,2026-03-01,churned", "cy,2026-09-01,renewed", "ann,2026-03-01,renewed",
        "ann,2026-09-01,renewed",
      ],
    )
    expect run_command("{command} --assume-utc")
      == success(train: 1, test: 1, withheld: [("conflicting_labels", 1)])
    expect read_file("out/train.csv") == "entity,cutoff,label\ncy,2026-03-01,renewed\n"
    expect read_file("out/test.csv") == "entity,cutoff,label\nann,2026-03-01 10:00:00,renewed\n"
  })
}

test "a dated outcome may come before or after a timed one on the same day" with scenarios {
  with_tool(() => {
    write_inputs(
      ["cy,2026-02-01", "ann,2026-02-01"],
      [
        "cy,2026-03-01,churned", "cy,2026-03-01T09:00:00Z,renewed", "ann,2026-03-01,renewed",
        "ann,2026-03-01T09:00:00Z,renewed", "ann,2026-03-01T14:00:00Z,churned",
      ],
    )
    expect run_command("{command} --date-zone UTC")
      == success(test: 1, withheld: [("conflicting_labels", 1)])
    expect read_file("out/test.csv") == "entity,cutoff,label\nann,2026-02-01,renewed\n"
  })
}

test "a label is compared and written without the whitespace around it" with scenarios {
  with_tool(() => {
    write_inputs(
      ["cy,2026-01-31", "ann,2026-01-31", "dee,2026-01-31", "flo,2026-01-31", "bo,2026-01-31"],
      [
        "cy, 2026-02-10, 1",
        "cy,2026-02-10,1",
        "ann,2026-02-10,yes\u{a0}",
        "ann,2026-02-10,\u{200b}yes",
        "dee,2026-02-10,not now",
        "dee,2026-02-10,not  now",
        "flo,2026-02-10, not  now ",
        "bo,2026-02-10, ",
      ],
    )
    expect run_command(command)
      == success(train: 2, test: 1, withheld: [("blank_label", 1), ("conflicting_labels", 1)])
    expect read_file("out/train.csv")
      == "entity,cutoff,label\ncy,2026-01-31,1\nflo,2026-01-31,not  now\n"
    expect read_file("out/test.csv") == "entity,cutoff,label\nann,2026-01-31,yes\n"
  })
}

test "labels that are blank in different ways agree, and conflict with any other" with scenarios {
  with_tool(() => {
    write_inputs(
      ["cy,2026-01-31", "ann,2026-01-31", "dee,2026-01-31"],
      [
        "cy,2026-02-10,",
        "cy,2026-02-10,\t\u{200b}",
        "ann,2026-02-10, ",
        "ann,2026-02-10,1",
        "dee,2026-02-10,0",
      ],
    )
    expect run_command(window_command("30d", "2026-06-30")) == window_success(
      train: 1,
      withheld: [("blank_label", 1), ("conflicting_labels", 1)],
      outcome_count: 5,
    )
    expect read_file("out/withheld.csv")
      == "line,entity,cutoff,reason\n2,cy,2026-01-31,blank_label\n"
        + "3,ann,2026-01-31,conflicting_labels\n"
  })
}
