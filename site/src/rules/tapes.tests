import ./patterns { Length }

const garden = Tape { length: 108, winding: Winding { take_up: 15, fringe: 10 } }

test in_cm {
  0    => "0"
  5    => "0.5"
  204  => "20.4"
  480  => "48"
  3000 => "300"
}

// The exact places are 1.15, 2.3, 3.45 and 10.35 cm.
expect [1, 2, 3, 9].map(cm => garden.place(cm)) == [112, 123, 135, 204]
expect (garden.cloth(), garden.tip()) == (Span { from: 100, to: 1342 }, 1442)

test "only a range that reaches an end of the cloth takes in the fringe" {
  expect garden.range(Span { from: 0, to: 1 }) == Span { from: 0, to: 112 }
  expect garden.range(Span { from: 1, to: 107 }) == Span { from: 112, to: 1331 }
  expect garden.range(Span { from: 107, to: 108 }) == Span { from: 1331, to: 1442 }
  expect garden.range(Span { from: 0, to: 108 }) == Span { from: 0, to: 1442 }
}

// 41 cm of cloth needs 45.1 cm of yarn. 43 cm at 7% needs 46.01, though it's listed as 46.
expect Tape { length: 41, winding: Winding { take_up: 10 } }.cut_length() == 46
expect Tape { length: 43, winding: Winding { take_up: 7 } }.cut_length() == 47
expect Tape { length: 100, winding: Winding { take_up: 15 } }.cut_length() == 115

test "a millimeter is in the range of its own centimeter" (length: Length, winding: Winding) {
  tape = Tape { length, winding }
  for mm in 0..tape.tip() {
    cm = tape.cm_at(mm)
    expect tape.range(Span { from: cm, to: cm + 1 }).has(mm)
  }
}
