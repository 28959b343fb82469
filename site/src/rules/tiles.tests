import json
import ./designs { Design }
import ./samples { text_with_drawing }

test "a line has no gaps, may be mirrored, and is cut off at the edge" {
  tile = Tile(["..o..", ".....", "....."])
  (from, to) = (Cell { column: -1, row: -1 }, Cell { column: 4, row: 4 })
  expect tile.with_line(from, to, :outline, false).rows == ["#.o..", ".#...", "..#.."]
  expect tile.with_line(to, from, :accent, true).rows == ["*.o.*", ".*.*.", "..*.."]
}

// A wide character takes the place of as many cells as it has bytes, so the grid keeps its shape.
test "a drawing is read just when every cell is one of the four parts" (symbol: Char) {
  (row, column) = (each(0..3), each(0..3))
  var rows: List<Text> = List.filled(3, "#o*.#o")
  rows[row] = ".".repeat(column) + "{symbol}" + "*".repeat(6 - column - "{symbol}".size)
  read = json.try_decode<Design>(text_with_drawing(rows))
  expect read.map(design => design.pattern.stripes[2].tile().rows)
    == if symbol is '.' | '#' | 'o' | '*' { some(rows) } else { none }
}
