// These tests run the real main on a simulated machine.
import server/scenarios { CommandResult, read_file, run_command, write_file }

const features = """
  entity,cutoff,spend
  ann,2026-01-31,120
  cy,2026-01-31,"1,5"
  cy,2026-03-31,80
  dee,2026-02-10,45
  eve,2026-01-31,10
  """

const outcomes = """
  entity,time,label
  ann,2026-02-15,renewed
  cy,2026-02-20,renewed
  cy,2026-04-20,"left, for good"
  dee,2026-02-01,churned
  """

const command = "features outcomes --seed 1 --out out"

fn with_tool(scene: fn()) {
  files = [("features", features.bytes), ("outcomes", outcomes.bytes)]
  scenarios.run(main, autostart: false, files: files, scene)
}

fn failure(exit_code: u8, message: Str) -> CommandResult {
  CommandResult { exit_code, stderr: "label-escrow: {message}\n" }
}

test "a run writes both sets and the report, and prints the counts" with scenarios {
  with_tool(() => {
    expect run_command(command) == CommandResult {
      stdout: "read: 5\ntrain: 2\ntest: 1\nwithheld: 2\n"
        + "  no_outcome: 1\n  outcome_not_after_cutoff: 1\n",
    }

    expect read_file("out/train.csv")
      == "entity,cutoff,spend,label\n"
        + "cy,2026-01-31,\"1,5\",renewed\ncy,2026-03-31,80,\"left, for good\"\n"
    expect read_file("out/test.csv") == "entity,cutoff,spend,label\nann,2026-01-31,120,renewed\n"
    expect read_file("out/withheld.csv")
      == "line,entity,cutoff,reason\n"
        + "5,dee,2026-02-10,outcome_not_after_cutoff\n6,eve,2026-01-31,no_outcome\n"
  })
}

test "with no rows, each file has just its header" with scenarios {
  with_tool(() => {
    write_file("features", "entity,cutoff\n")
    expect run_command(command).stdout == "read: 0\ntrain: 0\ntest: 0\nwithheld: 0\n"
    expect read_file("out/train.csv") == "entity,cutoff,label\n"
    expect read_file("out/test.csv") == "entity,cutoff,label\n"
    expect read_file("out/withheld.csv") == "line,entity,cutoff,reason\n"
  })
}

test "bad input is named, and nothing is written" with scenarios {
  with_tool(() => {
    expect run_command("x outcomes --seed 1 --out out") == failure(1, "x: no such file or folder")
    expect run_command("outcomes features --seed 1 --out out")
      == failure(1, "outcomes: there's no column called cutoff")

    write_file("outcomes", "entity,time,label\nann,secret,2026-02-15\n")
    expect run_command(command)
      == failure(1, "outcomes: line 2: the time isn't like 2026-03-01 or 2026-03-01T09:30:00Z")

    write_file("features", "entity,cutoff\n\"ann\n")
    expect run_command(command) == failure(1, "features: line 2: a quote isn't closed")
    expect read_file("out/train.csv") is none
  })
}

test "the seed is required, and has to be a whole number that fits" with scenarios {
  with_tool(() => {
    for seed in ["", "--seed x", "--seed -1", "--seed 18446744073709551616"] {
      expect run_command("features outcomes --out out {seed}").exit_code == 2
    }

    expect run_command("features outcomes --out out --seed 18446744073709551615").exit_code == 0
  })
}

test "neither an earlier run nor an input is ever overwritten" with scenarios {
  with_tool(() => {
    expect run_command(command).exit_code == 0
    first_train = read_file("out/train.csv")
    for name in ["out", "features"] {
      expect run_command("features outcomes --seed 2 --out {name}")
        == failure(3, "{name} already exists, so give --out a new or empty folder")
    }

    expect read_file("out/train.csv") == first_train and read_file("features") == features
  })
}
