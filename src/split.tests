// Returns each n below `count` for which the entity "c{n}" goes to the test set.
fn test_numbers(seed: u64, count: Size) -> List<Int> {
  List.filled_by(count, n => n).filter(n => side_of("c{n}", seed) is :test)
}

// These come from a separate SipHash-2-4, which was checked against the vector in its paper.
test "a seed keeps its split from one release to the next" {
  expect test_numbers(0, 30) == [2, 4, 7, 8, 12, 15, 23, 24, 26]
  expect test_numbers(7, 30) == [8, 17, 20, 24, 28]
  expect test_numbers(0x0123_4567_89ab_cdef, 30) == [4, 11, 13, 15, 16, 17, 19, 20, 24, 25, 26]
  expect test_numbers(u64.max_value(), 30) == [0, 4, 6, 7, 9, 22, 23, 27]
}

// The bounds are four standard deviations wide.
test "a fifth of the entities go to test, and neighboring seeds choose them independently" {
  seed = each(u64(0), 1, 42)
  chosen = test_numbers(seed, 10_000)
  expect 1840 <= chosen.size <= 2160

  chosen_by_both = Set.of(chosen).intersection(Set.of(test_numbers(seed + 1, 10_000)))
  expect 322 <= chosen_by_both.size <= 478
}
