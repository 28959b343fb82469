test "a line has no gaps, may be mirrored, and is cut off at the edge" {
  tile = Tile { rows: ["..o..", ".....", "....."] }
  (from, to) = (Cell { column: -1, row: -1 }, Cell { column: 4, row: 4 })
  expect tile.with_line(from, to, :outline, false).rows == ["#.o..", ".#...", "..#.."]
  expect tile.with_line(to, from, :accent, true).rows == ["*.o.*", ".*.*.", "..*.."]
}
