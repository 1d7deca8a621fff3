// Tests which ids name the same entity, with and without --ignore-id-case.
import server/scenarios { read_file, run_command, write_file }
import ../main {
  command, failure, success, window_command, window_success, with_tool, write_inputs,
}

// Joining exported files end to end leaves their byte-order marks at the start of rows.
test "a byte-order mark before an id doesn't make it another entity" with scenarios {
  with_tool(() => {
    write_inputs(
      ["ann,2026-01-01", "\u{feff}ann,2026-01-02"],
      ["\u{feff}ann,2026-02-01,next", "ann,2026-03-01,later"],
    )
    expect run_command(command).exit_code == 0
    expect read_file("out/train.csv") == "entity,cutoff,label\n"
    expect read_file("out/test.csv")
      == "entity,cutoff,label\nann,2026-01-01,next\n\"\u{feff}ann\",2026-01-02,next\n"
  })
}

test "an outcome whose id has other capitals is only found with --ignore-id-case" with scenarios {
  (flag, label, defaulted, unmatched) = each(("--ignore-id-case", 1, 1, 0), ("", 0, 3, 2))
  with_tool(() => {
    write_inputs(
      ["cy,2026-01-31", "ann,2026-01-31", "Dee,2026-01-31"],
      ["CY,2026-02-10,1", "Ann,2026-02-20,1"],
    )
    expect run_command("{window_command("30d", "2026-04-30")} {flag}") == window_success(
      train: 2,
      test: 1,
      defaulted: defaulted,
      outcome_count: 2,
      unmatched: unmatched,
    )
    expect read_file("out/train.csv")
      == "entity,cutoff,label\ncy,2026-01-31,{label}\nDee,2026-01-31,0\n"
    expect read_file("out/test.csv") == "entity,cutoff,label\nann,2026-01-31,{label}\n"
  })
}

test "the outcomes of all spellings are taken together, and no id is rewritten" with scenarios {
  with_tool(() => {
    write_inputs(
      [
        "cy,2026-01-31", "Flo,2026-01-31", "dee,2026-03-01", "ann,2026-01-31", "ZOë,2026-01-31",
        "ZOË,2026-01-31",
      ],
      [
        "cy,2026-02-10,yes",
        "Cy,2026-02-10,Yes",
        "Flo,2026-02-20,yes",
        "flo,2026-02-05,",
        "DEE,2026-02-01,yes",
        "ann,2026-02-20,second",
        " ANN ,2026-02-10,first",
        "zoë,2026-02-10,yes",
      ],
    )
    expect run_command("{command} --ignore-id-case") == success(train: 1, test: 1, withheld: [
      ("blank_label", 1),
      ("conflicting_labels", 1),
      ("no_outcome", 1),
      ("outcome_not_after_cutoff", 1),
    ])
    expect read_file("out/train.csv") == "entity,cutoff,label\nZOë,2026-01-31,yes\n"
    expect read_file("out/test.csv") == "entity,cutoff,label\nann,2026-01-31,first\n"
    expect read_file("out/withheld.csv")
      == "line,entity,cutoff,reason\n2,cy,2026-01-31,conflicting_labels\n"
        + "3,Flo,2026-01-31,blank_label\n4,dee,2026-03-01,outcome_not_after_cutoff\n"
        + "7,ZOË,2026-01-31,no_outcome\n"
  })
}

test "a window's reasons see every spelling, but the final label keeps its case" with scenarios {
  options = "--ignore-id-case --date-zone UTC --final-label churned"
  with_tool(() => {
    write_inputs(
      ["cy,2026-01-31", "ann,2026-01-31", "DEE,2026-01-31T12:00:00Z", "flo,2026-04-15"],
      [
        "CY,2026-01-10,churned", "cy,2026-02-10,renewed", "ANN,2026-01-05,Churned",
        "dee,2026-03-02,renewed", "FLO,2026-04-16,churned",
      ],
    )
    expect run_command("{window_command("30d", "2026-04-30", "stayed")} {options}")
      == window_success(
        test: 1,
        withheld: [("already_ended", 1), ("outcome_on_edge", 1), ("window_open", 1)],
        defaulted: 1,
        outcome_count: 5,
      )
  })
}

test "--ignore-id-case ignores no other difference, nor the case of a column" with scenarios {
  with_tool(() => {
    write_file("features", "Entity,cutoff\ncy,2026-01-31\n")
    expect run_command("{command} --ignore-id-case")
      == failure(1, "features: there's no column called entity")

    write_inputs(
      ["a@b,2026-01-31", "x[1],2026-01-31", "7,2026-01-31"],
      ["A`B,2026-02-10,1", `X{1},2026-02-10,1`, "007,2026-02-10,1"],
    )
    expect run_command("{command} --ignore-id-case") == success(withheld: [("no_outcome", 3)])
  })
}

// Without the flag, seed 1 puts ann in the test set, and Ann and ANN in the training set.
test "with --ignore-id-case, an id goes to the set of its lowercase spelling" with scenarios {
  (flag, train, tested) =
    each(("--ignore-id-case", "", "Ann,2026-01-31,1\n"), ("", "Ann,2026-01-31,1\n", ""))
  with_tool(() => {
    write_inputs(["Ann,2026-01-31", "ann,2026-03-31"], ["Ann,2026-02-10,1"])
    expect run_command("{command} {flag}").exit_code == 0
    expect read_file("out/train.csv") == "entity,cutoff,label\n{train}"
    expect read_file("out/test.csv") == "entity,cutoff,label\n{tested}"
  })
}

test "with --ignore-id-case, all spellings go to one set, and each row keeps its own"
    with scenarios {
  with_tool(() => {
    write_inputs(
      ["ann,2026-01-01", "Ann,2026-02-01", "Bo,2026-01-01", "ANN,2026-02-15", "bo,2026-02-01"],
      ["aNN,2026-03-01,1", "BO,2026-03-01,0"],
    )
    expect run_command("{command} --ignore-id-case") == success(train: 2, test: 3)
    expect read_file("out/train.csv") == "entity,cutoff,label\nBo,2026-01-01,0\nbo,2026-02-01,0\n"
    expect read_file("out/test.csv")
      == "entity,cutoff,label\nann,2026-01-01,1\nAnn,2026-02-01,1\nANN,2026-02-15,1\n"
  })
}

test "with --ignore-id-case, an outcome matches a row whatever its case of A to Z" with scenarios {
  with_tool(() => {
    write_inputs(
      ["Ann,2026-01-31", "Eve,2026-01-31", "zoë,2026-01-31"],
      ["ANN,2026-02-10,1", "eve,2026-05-10,1", "ZOË,2026-02-10,1"],
    )
    expect run_command("{window_command("30d", "2026-06-30")} --ignore-id-case")
      == window_success(train: 1, test: 2, defaulted: 2, outcome_count: 3, unmatched: 1)
  })
}
