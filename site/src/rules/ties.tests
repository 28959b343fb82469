fn tie(along: (Int, Int), baths: (Int, Int)) -> Tie {
  Tie { along: Span { from: along.0, to: along.1 }, baths: Span { from: baths.0, to: baths.1 } }
}

expect bind([[], []], 0) == Binding { is_dipped: [], ties: [] }

test "neighbors that come off at different times are separate ties" {
  binding = bind([[false, false], [false, false], [false, true], [true, true], [true, false]], 2)
  expect binding.ties == [tie((0, 2), (0, 2)), tie((2, 3), (0, 1)), tie((4, 5), (1, 2))]
}

test "a spot can be opened for one bath and tied again for the next" {
  binding = bind([[false, true, false], [true, true, true]], 3)
  expect binding.ties == [tie((0, 1), (0, 1)), tie((0, 1), (2, 3))]
}

test "a bundle sits out a bath that none of it needs, and keeps its ties meanwhile" {
  binding = bind([[false, false, false, false], [false, true, false, true]], 4)
  expect binding == Binding { is_dipped: [false, true, false, true], ties: [tie((0, 1), (1, 4))] }
}
