import ./config { Config }
import ./escrow { Escrow, Outcome }
import ./inputs { Layout }
import ./join
import ./times

// Returns the file that's written when the first row's entity has one outcome, with this label.
fn written(features: Str, label: Str, layout: Layout = Layout {}) -> List<u8> {
  input = inputs.read_features(features, layout)
  time = times.read_time("2027-01-01T00:00:00Z", layout.notation) else panic("a valid time")
  held = Escrow([Outcome(2, input.rows[0].entity(), time.span, time.form(), label)])
  dataset = join.join(input.rows, held, Config { layout, seed: 1 })
  var file = List<u8>()
  write_examples(input.header + ["label"], dataset.train + dataset.test, line => file.extend(line))
  file
}

test "a label is quoted only if it has to be" {
  (label, cell) = each(
    (`\.`, `\.`),
    (" a b ", " a b "),
    ("a,b", `"a,b"`),
    (`a"b`, `"a""b"`),
    ("a\r", "\"a\r\""),
    ("a\n", "\"a\n\""),
  )
  expect written("entity,cutoff\ncy,2026-01-01", label)
    == "entity,cutoff,label\ncy,2026-01-01,{cell}\n"
}

test "a row's last cell keeps its line break, or stays empty" {
  cell = each("", "\"a\n\"", "\"\r\n\"")
  expect written("entity,cutoff,note\ncy,2026-01-01,{cell}\n", "1")
    == "entity,cutoff,note,label\ncy,2026-01-01,{cell},1\n"
}

test "one column can be both the entity and the cutoff" {
  expect written("day\n2026-01-01\n\"\"\n\\.\n", "1", Layout { entity: "day", cutoff: "day" })
    == "day,label\n2026-01-01,1\n"
}
