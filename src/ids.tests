test "the case of A to Z only counts for exact ids" {
  (one, other) = each(("cy@example.com", "Cy@Example.COM"), ("ZOë", "zoë"), ("aZ", "Az"))
  expect IdCase.ignored.key(one) == IdCase.ignored.key(other)
  expect IdCase.exact.key(one) != IdCase.exact.key(other)
}

test "any other difference always counts" {
  (one, other) = each(
    ("ZOË", "zoë"),
    ("a@b", "A`B"),
    ("x[1]", `X{1}`),
    ("7", "007"),
    ("k", "\u{212a}"),  // the Kelvin sign
    ("i", "İ"),
  )
  id_case = each(IdCase.all)
  expect id_case.key(one) != id_case.key(other)
}
