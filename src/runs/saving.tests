// Tests that the three files appear together, and never replace anything.
import server/scenarios { check_all_or_nothing, check_concurrent, read_file, run_command }
import ../main { command, failure, features, with_tool }

test "neither an earlier run nor an input is ever overwritten" with scenarios {
  with_tool(() => {
    expect run_command(command).exit_code == 0
    first_train = read_file("out/train.csv")
    for name in ["out", "features"] {
      expect run_command("features outcomes --seed 2 --out {name}")
        == failure(3, "{name} already exists, so give --out a new or empty folder")
    }

    expect read_file("out/train.csv") == first_train and read_file("features") == features
  })
}

test "whatever fails, the three files all appear or none does" with scenarios {
  with_tool(() => check_all_or_nothing(command))
}

test "two runs with different seeds never mix their files" with scenarios {
  with_tool(() => check_concurrent(command, "features outcomes --seed 2 --out out", busy: [
    "in progress",
  ]))
}
