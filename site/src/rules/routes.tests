expect route_for([], :green) == []
expect route_for([:weld, :madder, :indigo], :green) == [true, false, true]
expect route_for([:indigo, :madder, :indigo], :navy) == [true, false, true]

test "a pale shade takes whichever bath saves a tie" {
  expect route_for([:madder, :indigo, :indigo], :blue) == [false, false, true]
  expect route_for([:indigo, :indigo, :madder], :blue) == [true, false, false]
}

test "a color that can't be made gets the part of its recipe that can" {
  expect outcome([:weld, :madder], :green) == :gold
  expect outcome([:indigo], :navy) == :blue
  expect outcome([:walnut], :red) == :undyed
}

test "a color comes out as planned just when it can be made" (baths: Baths, color: Color) {
  expect (outcome(baths, color) == color) == can_make(baths, color)
}
