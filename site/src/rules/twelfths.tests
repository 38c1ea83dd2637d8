expect [0, 5, 6, 12, 17, 18, -5, -6, -18].map(nearest) == [0, 0, 1, 1, 1, 2, 0, -1, -2]

// These legs all run from junction 0, which supplies `whole`, to junction 1.
fn side_by_side(sums: [Size], whole: Int, max_leeway: Int = 11) -> List<Int> {
  legs = sums.map(yearly => Leg { from: 0, to: 1, yearly })
  balanced(legs, Map.of_pairs([(0, whole), (1, -whole)]), max_leeway)
}

test "the cent goes to the leg that it puts out least, and never to an exact one" {
  expect side_by_side([24, 15, 17, 16], whole: 6) == [2, 1, 2, 1]
  expect side_by_side([24, 21, 19, 20], whole: 7) == [2, 2, 1, 2]
}

test "a junction is left uneven before a leg goes past its leeway, or below nothing" {
  expect side_by_side([24], whole: 5) == [2]
  expect side_by_side([24], whole: 5, max_leeway: 36) == [5]
  expect side_by_side([1, 48], whole: 1, max_leeway: 99) == [0, 1]
}

expect side_by_side([0, 24], whole: 5, max_leeway: 99) == [0, 5]
