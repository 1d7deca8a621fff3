// Tests how a run finds its columns and rows, and which inputs it refuses.
import server/scenarios { read_file, run_command, write_file }
import ../main {
  Padding, command, failure, padded, success, window_command, with_tool, write_inputs,
  write_outcomes,
}

test "the columns can have other names" with scenarios {
  with_tool(() => {
    write_file("features", "label,as_of,id\nvip,2026-01-31,cy\n")
    write_file("outcomes", "churned,id,seen,label\n1,cy,2026-02-15,other\n")
    names = "--entity-column id --cutoff-column as_of --time-column seen --label-column churned"
    expect run_command("{command} {names}").exit_code == 0
    expect read_file("out/train.csv") == "label,as_of,id,churned\nvip,2026-01-31,cy,1\n"
  })
}

test "a column can be named just as its header spells it" with scenarios {
  with_tool(() => {
    write_file("features", "entity, as_of\ncy, 2026-01-31\n")
    expect run_command("{command} --cutoff-column ' as_of'") == success(train: 1)
  })
}

test "whitespace around a name never matters, in a header or in an option" (
  in_header: (Padding, Padding),
  in_option: (Padding, Padding),
) with scenarios {
  [id, as_of, seen, left] =
    ["id", "as_of", "seen", "left"].map(name => padded(name, in_header)) else panic("four names")
  names = [("entity", "id"), ("cutoff", "as_of"), ("time", "seen"), ("label", "left")]
  options = names.map(((option, name)) => "--{option}-column '{padded(name, in_option)}'").join(" ")
  with_tool(() => {
    write_file("outcomes", "{id},{seen},{left}\ncy,2026-02-15,1\n")
    write_file("features", "{id},{as_of},{left}\ncy,2026-01-31,0\n")
    expect run_command("{command} {options}")
      == failure(1, "features: there's already a column called left, which the join adds")

    write_file("features", "{id},{as_of}\ncy,2026-01-31\n")
    expect run_command("{command} {options}").exit_code == 0
    expect read_file("out/train.csv") == "{id},{as_of},left\ncy,2026-01-31,1\n"
  })
}

test "a byte-order mark, CR LF, an empty line and a cell of two lines are all read" with scenarios {
  names = "--entity-column id --cutoff-column as_of --time-column seen --label-column churned"
  with_tool(() => {
    write_file(
      "features",
      "\u{feff}note,as_of,id\r\n\"two\r\nlines\",2026-01-31,cy\r\n\r\n"
        + "vip,2026-01-31,ann\r\nnew,2026-01-31,dee\r\n",
    )
    write_file("outcomes", "churned,id,seen\n\"left, for good\",cy,2026-02-15\n0,ann,2026-02-01\n")
    expect run_command("{command} {names}")
      == success(train: 1, test: 1, withheld: [("no_outcome", 1)])

    // A second run leaves the first one's files as they were.
    expect run_command("features outcomes --seed 2 --out out {names}")
      == failure(3, "out already exists, so give --out a new or empty folder")
    expect read_file("out/train.csv")
      == "note,as_of,id,churned\n\"two\r\nlines\",2026-01-31,cy,\"left, for good\"\n"
    expect read_file("out/test.csv") == "note,as_of,id,churned\nvip,2026-01-31,ann,0\n"
    expect read_file("out/withheld.csv")
      == "line,entity,cutoff,reason\n6,dee,2026-01-31,no_outcome\n"
  })
}

test "with no rows, each file has just its header" with scenarios {
  with_tool(() => {
    write_file("features", "entity,cutoff\n")
    expect run_command(command) == success()
    expect read_file("out/train.csv") == "entity,cutoff,label\n"
    expect read_file("out/test.csv") == "entity,cutoff,label\n"
    expect read_file("out/withheld.csv") == "line,entity,cutoff,reason\n"
  })
}

test "bad input is named, and nothing is written" with scenarios {
  with_tool(() => {
    expect run_command("x outcomes --seed 1 --out out") == failure(1, "x: no such file or folder")
    expect run_command("outcomes features --seed 1 --out out")
      == failure(1, "outcomes: there's no column called cutoff")

    write_outcomes(["ann,secret,2026-02-15"])
    expect run_command(command)
      == failure(1, "outcomes: line 2: the time isn't like 2026-03-01 or 2026-03-01T09:30:00Z")

    write_file("features", "entity,cutoff\n\"ann\n")
    expect run_command(command) == failure(1, "features: line 2: a quote isn't closed")
    expect read_file("out/train.csv") is none
  })
}

test "each fault in a file has its own message" with scenarios {
  (name, text, message) = each(
    ("features", "", "there's no header row"),
    ("features", "entity,cutoff,cutoff\n", "more than one column is called cutoff"),
    (
      "features",
      "entity,cutoff,label\n",
      "there's already a column called label, which the join adds",
    ),
    (
      "features",
      "entity,cutoff, label\ncy,2026-01-31,1\n",
      "there's already a column called label, which the join adds",
    ),
    ("outcomes", "entity,time,label\n\n,2026-02-15,secret\n", "line 3: the entity is blank"),
    (
      "outcomes",
      "entity,time,label\ncy,2026-02-10,1\n\ndee,2026-02-30,1\n",
      "line 4: the time isn't like 2026-03-01 or 2026-03-01T09:30:00Z",
    ),
    (
      "outcomes",
      "entity,time,label\nann,secret\n",
      "line 2: the row doesn't have one cell for each column",
    ),
  )
  with_tool(() => {
    write_file(name, text)
    expect run_command(command) == failure(1, "{name}: {message}")
    expect read_file("out/train.csv") is none
  })
}

test "an outcome after --observed-until is still checked" with scenarios {
  with_tool(() => {
    write_inputs(["cy,2026-03-01"], [",2027-01-01,1"])
    expect run_command(window_command("1d", "2026-03-02"))
      == failure(1, "outcomes: line 2: the entity is blank")
  })
}
