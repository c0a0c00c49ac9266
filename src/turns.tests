test "the mender waits until the others have had their head start" {
  expect whose_turn(each(0, 1, 80_000), 28) is not :mender
}

test "after the head start, everyone has a turn in three rounds" {
  first = each(100_000, 100_000_000)
  expect Set.of(List.filled_by(24, index => whose_turn(first + index, 28))) == Set.of(Searcher.all)
}

// With 24 bends, the head start is 100,000 tries.
test "the mender has six tries in eight, and after forty head starts only one" {
  (first, share) = each((99_992, 0), (100_000, 6), (3_999_992, 6), (4_000_000, 1))
  expect List.filled_by(8, index => whose_turn(first + index, 24)).count(each => each is :mender)
    == share
}
