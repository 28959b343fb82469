import ./patterns { Length }

const garden = Tape { length: 108, winding: Winding { take_up: 15, fringe: 10 } }

test in_cm {
  0       => "0"
  500     => "0.5"
  20_400  => "20.4"
  48_000  => "48"
  300_000 => "300"
  89_550  => "89.55"
  132_645 => "132.645"
  23_005  => "23.005"
  20_050  => "20.05"
}

// The exact places are 1.15, 2.3, 3.45 and 10.35 cm.
expect [1, 2, 3, 9].map(cm => garden.place(cm)) == [11_200, 12_300, 13_500, 20_400]
expect (garden.cloth(), garden.tip()) == (Span { from: 10_000, to: 134_200 }, 144_200)

test "only a range that reaches an end of the cloth takes in the fringe" {
  expect garden.range(Span { from: 0, to: 1 }) == Span { from: 0, to: 11_200 }
  expect garden.range(Span { from: 1, to: 107 }) == Span { from: 11_200, to: 133_100 }
  expect garden.range(Span { from: 107, to: 108 }) == Span { from: 133_100, to: 144_200 }
  expect garden.range(Span { from: 0, to: 108 }) == Span { from: 0, to: 144_200 }
}

test "the fold is the cloth's exact middle, whatever the waste" {
  (top_waste, bottom_waste) = each((0, 0), (0, 100), (35, 15))
  folds = [(41, 0), (41, 10), (41, 7), (43, 7)].map(((length, take_up)) => {
    Tape { length, winding: Winding { take_up, fringe: 10, top_waste, bottom_waste } }.fold()
  })

  expect folds == [30_500, 32_550, 31_935, 33_005]
}

test "a tie that reaches the fold ends there, even within a centimeter" {
  tape = Tape { length: 41, winding: Winding { fringe: 10 }, is_folded: true }
  expect tape.tie_range(Span { from: 0, to: 20 }) == Span { from: 0, to: 30_000 }
  expect tape.tie_range(Span { from: 20, to: 21 }) == Span { from: 30_000, to: 30_500 }
}

// Any other place at 21 cm would be rounded, down to 21.2 or up to 22.5.
test "so it does where the middle of an even length isn't on a millimeter" {
  (take_up, fold) = each((1, 21_210), (7, 22_470))
  tape = Tape { length: 42, winding: Winding { take_up }, is_folded: true }
  expect tape.tie_range(Span { from: 0, to: 21 }) == Span { from: 0, to: fold }
}

test "a tie's end at 127.7 lies at 137.59 on the lower layer, where 137.64 is exact" {
  tape = Tape { length: 239, winding: Winding { take_up: 11 }, is_folded: true }
  end = tape.tie_range(Span { from: 110, to: 115 }).to
  expect (in_cm(end), in_cm(2 * tape.fold() - end)) == ("127.7", "137.59")
}

// 41 cm of cloth needs 45.1 cm of yarn. 43 cm at 7% needs 46.01, though it's listed as 46.
expect Tape { length: 41, winding: Winding { take_up: 10 } }.cut_length() == 46
expect Tape { length: 43, winding: Winding { take_up: 7 } }.cut_length() == 47
expect Tape { length: 100, winding: Winding { take_up: 15 } }.cut_length() == 115

test "a millimeter is in the range of its own centimeter" (length: Length, winding: Winding) {
  tape = Tape { length, winding }
  for top in 0..tape.tip() by per_mm {
    for spot in [top, top + per_mm - 1] {
      cm = tape.cm_at(spot)
      expect tape.range(Span { from: cm, to: cm + 1 }).has(spot)
    }
  }
}
