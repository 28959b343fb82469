test "a color that can't be made gets the part of its recipe that can" {
  expect outcome([:weld, :madder], :green) == :gold
  expect outcome([:indigo], :navy) == :blue
  expect outcome([:walnut], :red) == :undyed
}

test "a color comes out as planned just when it can be made" (baths: Baths, color: Color) {
  expect (outcome(baths, color) == color) == can_make(baths, color)
}
