import ./lengths { in_cm }
import ./patterns { Length }

const garden = Tape { length: 108, winding: Winding { take_up: 15, fringe: 10 } }

// Before the fringe is added, the exact points are at 11.5, 23, 34.5 and 103.5 mm.
expect [1, 2, 3, 9].map(cm => garden.point(cm)) == [112, 123, 135, 204]
expect (garden.cloth(), garden.tip()) == (Range { from: 100, to: 1342 }, 1442)

test "only a range that reaches an end of the cloth takes in the fringe" {
  expect garden.range(Span { from: 0, to: 1 }) == Range { from: 0, to: 112 }
  expect garden.range(Span { from: 1, to: 107 }) == Range { from: 112, to: 1331 }
  expect garden.range(Span { from: 107, to: 108 }) == Range { from: 1331, to: 1442 }
  expect garden.range(Span { from: 0, to: 108 }) == Range { from: 0, to: 1442 }
}

test "the fold is the cloth's exact middle, whatever the waste" {
  (top_waste, bottom_waste) = each((0, 0), (0, 100), (35, 15))
  folds = [(41, 0), (41, 10), (41, 7), (43, 7)].map(((length, take_up)) => {
    Tape { length, winding: Winding { take_up, fringe: 10, top_waste, bottom_waste } }.fold()
  })

  expect folds == [305, 325.5, 319.35, 330.05]
}

test "a tie that reaches the fold ends there, even within a centimeter" {
  tape = Tape { length: 41, winding: Winding { fringe: 10 }, is_folded: true }
  expect tape.tie_range(Span { from: 0, to: 20 }) == Range { from: 0, to: 300 }
  expect tape.tie_range(Span { from: 20, to: 21 }) == Range { from: 300, to: 305 }
}

// Any other point at 21 cm would be rounded, down to 212 mm or up to 225.
test "so it does where the middle of an even length isn't on a millimeter" {
  (take_up, fold) = each((1, Millimeters(212.1)), (7, Millimeters(224.7)))
  tape = Tape { length: 42, winding: Winding { take_up }, is_folded: true }
  expect tape.tie_range(Span { from: 0, to: 21 }) == Range { from: 0, to: fold }
}

test "a tie's end at 127.7 lies at 137.59 on the lower layer, where 137.64 is exact" {
  tape = Tape { length: 239, winding: Winding { take_up: 11 }, is_folded: true }
  end = tape.tie_range(Span { from: 110, to: 115 }).to
  expect (in_cm(end), in_cm(2 * tape.fold() - end)) == ("127.7", "137.59")
}

// 41 cm of cloth needs 45.1 cm of yarn. 43 cm at 7% needs 46.01, though it's listed as 46.
expect Tape { length: 41, winding: Winding { take_up: 10 } }.cut_length() == 460
expect Tape { length: 43, winding: Winding { take_up: 7 } }.cut_length() == 470
expect Tape { length: 100, winding: Winding { take_up: 15 } }.cut_length() == 1150

test "a millimeter is in the range of its own centimeter" (length: Length, winding: Winding) {
  tape = Tape { length, winding }
  for mm in 0..tape.tip().ceil_div(1) {
    for point in [Millimeters(mm), Millimeters(mm) + 0.99] {
      cm = tape.cm_at(point)
      expect tape.range(Span { from: cm, to: cm + 1 }).has(point)
    }
  }
}
