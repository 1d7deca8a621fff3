// Tests which command lines are refused, and what a repeated option means.
import server/scenarios { read_file, run_command, write_file }
import ../main {
  command, failure, features, window_command, window_success, with_tool, write_inputs,
}

fn expect_wrong_command(arguments: Str, message: Str) {
  with_tool(() => {
    write_file("features", each(features, ""))  // The command line is checked first.
    expect run_command(arguments) == failure(2, message)
    expect read_file("out/train.csv") is none
  })
}

test "the seed is required, and has to be a whole number that fits" with scenarios {
  with_tool(() => {
    for seed in ["", "--seed x", "--seed -1", "--seed 18446744073709551616"] {
      expect run_command("features outcomes --out out {seed}").exit_code == 2
    }

    expect run_command("features outcomes --out out --seed 18446744073709551615").exit_code == 0
  })
}

test "an unknown zone is a wrong command line, whatever the inputs are" with scenarios {
  name = each("America/Gotham", "america/new_york", "", "+02:00", "JST-9", "../UTC", "America")
  with_tool(() => {
    expect run_command(
      "{each("features", "missing")} outcomes --seed 1 --out out --date-zone '{name}'"
    ) == failure(2, "--date-zone has to be an IANA name such as America/New_York, not \"{name}\"")
    expect read_file("out/train.csv") is none
  })
}

test "a window's options go together, and the missing ones are named" with scenarios {
  (given, missing) = each(
    ("--horizon 7d --default-label 0", "--observed-until"),
    ("--horizon 7d --observed-until 2026-03-31", "--default-label"),
    ("--observed-until 2026-03-31 --default-label 0", "--horizon"),
    ("--horizon 7d", "--observed-until and --default-label"),
    ("--observed-until 2026-03-31", "--horizon and --default-label"),
    ("--default-label 0", "--horizon and --observed-until"),
    ("--final-label gone", "--horizon and --observed-until and --default-label"),
  )
  expect_wrong_command("{command} {given}", "a window also needs {missing}")
}

test "a bad horizon is named" with scenarios {
  horizon = each("", "0d", "-1d", "100000h", "90")
  expect_wrong_command(
    window_command(horizon, "2026-03-31"),
    "--horizon has to be a whole number from 1 to 99999 and then d or h, not \"{horizon}\"",
  )
}

test "a bad --observed-until is named" with scenarios {
  until = each("", "soon", "2026-02-30", "2026-03-31 10:00:00", "2011-12-30")
  expect_wrong_command(
    "{window_command("7d", until)} --date-zone Pacific/Apia",
    "--observed-until has to be a time like 2026-03-01 or 2026-03-01T09:30:00Z, not \"{until}\"",
  )
}

test "a blank label in an option is named" with scenarios {
  blank = each("", " ", "\u{a0}\u{200b}")
  (arguments, option) = each(
    (window_command("7d", "2026-03-31", blank), "--default-label"),
    ("{window_command("7d", "2026-03-31")} --final-label '{blank}'", "--final-label"),
    (
      "{window_command("7d", "2026-03-31")} --final-label '{blank}' --final-label a",
      "--final-label",
    ),
  )
  expect_wrong_command(arguments, "{option} can't be blank")
}

// Each case also has a fault that's checked later than the one that's named.
test "of several wrong options, the same one is always named" with scenarios {
  (options, message) = each(
    (
      "--final-label '' --date-zone Mars",
      `--date-zone has to be an IANA name such as America/New_York, not "Mars"`,
    ),
    ("--final-label ''", "--final-label can't be blank"),
    ("--horizon 0d --observed-until soon", "a window also needs --default-label"),
    (
      "--horizon 0d --observed-until soon --default-label ''",
      `--horizon has to be a whole number from 1 to 99999 and then d or h, not "0d"`,
    ),
    (
      "--horizon 1d --observed-until soon --default-label ''",
      `--observed-until has to be a time like 2026-03-01 or 2026-03-01T09:30:00Z, not "soon"`,
    ),
    (
      "--horizon 1d --observed-until 2926-01-01 --default-label ''",
      "--default-label can't be blank",
    ),
  )
  expect_wrong_command("{command} {options}", message)
}

test "any other repeated option keeps its last value" with scenarios {
  with_tool(() => {
    write_inputs(["cy,2026-03-01"], [])
    again = "--horizon 1d --observed-until 2026-03-02 --default-label last"
    expect run_command("{window_command("90d", "2026-01-01", "first")} {again}").exit_code == 0
    expect read_file("out/train.csv") == "entity,cutoff,label\ncy,2026-03-01,last\n"
  })
}

test "a value that's replaced by a later one isn't checked" with scenarios {
  with_tool(() => {
    write_inputs(["cy,2026-03-01", "ann,2026-03-02"], ["cy,2026-03-03,1"])
    again = "--horizon 1d --observed-until 2026-03-02 --default-label last"
    expect run_command("{window_command("90d", "2926-01-01", "first")} {again}")
      == window_success(train: 1, withheld: [("window_open", 1)], defaulted: 1, outcome_count: 1)
    expect read_file("out/train.csv") == "entity,cutoff,label\ncy,2026-03-01,last\n"
  })
}
