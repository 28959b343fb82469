expect slips(3, 0, 7) == [0, 0, 0]

test "threads use most of the slip that they're allowed, both ways" {
  found = slips(500, 20, 1)
  expect found.any(slip => slip >= 16) and found.any(slip => slip <= -16)
  expect found == slips(500, 20, 1) and found != slips(500, 20, 2)
}
