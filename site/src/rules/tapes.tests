import ./patterns { Length }

const garden = Tape { length: 108, winding: Winding { take_up: 15, fringe: 10 } }

test in_cm {
  0       => "0"
  500     => "0.5"
  20_400  => "20.4"
  48_000  => "48"
  300_000 => "300"
}

// The exact places are 1.15, 2.3, 3.45 and 10.35 cm.
expect [1, 2, 3, 9].map(cm => garden.place(cm)) == [11_200, 12_300, 13_500, 20_400]
expect (garden.cloth(), garden.tip()) == (Span { from: 10_000, to: 134_200 }, 144_200)

test "only a range that reaches an end of the cloth takes in the fringe" {
  expect garden.range(Span { from: 0, to: 1 }) == Span { from: 0, to: 11_200 }
  expect garden.range(Span { from: 1, to: 107 }) == Span { from: 11_200, to: 133_100 }
  expect garden.range(Span { from: 107, to: 108 }) == Span { from: 133_100, to: 144_200 }
  expect garden.range(Span { from: 0, to: 108 }) == Span { from: 0, to: 144_200 }
}

// The exact middles are 20.5, 22.55, 21.935 and 23.005 cm down the cloth.
test "the fold is the cloth's middle to the nearest millimeter, whatever the waste" {
  (top_waste, bottom_waste) = each((0, 0), (0, 100), (35, 15))
  folds = [(41, 0), (41, 10), (41, 7), (43, 7)].map(((length, take_up)) => {
    Tape { length, winding: Winding { take_up, fringe: 10, top_waste, bottom_waste } }.fold()
  })

  expect folds == [30_500, 32_600, 31_900, 33_000]
}

test "a tie that reaches the fold ends there, even within a centimeter" {
  tape = Tape { length: 41, winding: Winding { fringe: 10 }, is_folded: true }
  expect tape.tie_range(Span { from: 0, to: 20 }) == Span { from: 0, to: 30_000 }
  expect tape.tie_range(Span { from: 20, to: 21 }) == Span { from: 30_000, to: 30_500 }
}

// 41 cm of cloth needs 45.1 cm of yarn. 43 cm at 7% needs 46.01, though it's listed as 46.
expect Tape { length: 41, winding: Winding { take_up: 10 } }.cut_length() == 46
expect Tape { length: 43, winding: Winding { take_up: 7 } }.cut_length() == 47
expect Tape { length: 100, winding: Winding { take_up: 15 } }.cut_length() == 115

test "a millimeter is in the range of its own centimeter" (length: Length, winding: Winding) {
  tape = Tape { length, winding }
  for top in 0..tape.tip() by per_mm {
    for spot in [top, top + per_mm - 1] {
      cm = tape.cm_at(spot)
      expect tape.range(Span { from: cm, to: cm + 1 }).has(spot)
    }
  }
}
