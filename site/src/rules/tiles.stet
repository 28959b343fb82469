// A tile is one repeat of a motif, on a grid. It says which part of the motif each cell is in, and
// leaves the colors to the stripe that uses it.

pub table Part | label: Str | symbol: u8 {
  ground       | "Ground"   | '.'
  outline      | "Outline"  | '#'
  fill         | "Fill"     | 'o'
  accent       | "Accent"   | '*'
}

const max_cells = 40

pub data Tile { rows: List<Text> } where is_grid(rows)

fn is_grid(rows: [Text]) -> Bool {
  1 <= rows.size <= max_cells
    and 1 <= rows[0].size <= max_cells
    and rows.all(row => row.size == rows[0].size)
}

pub fn Tile.width(self) -> Int { @rows[0].size }

pub fn Tile.height(self) -> Int { @rows.size }

pub fn Tile.part_at(self, column: Int, row: Int) -> Part {
  symbol = @rows[row][column]
  Part.all.first_where(part => part.symbol == symbol) else :ground
}

pub fn Tile.has(self, part: Part) -> Bool {
  for row in 0..@height() {
    for column in 0..@width() {
      if @part_at(column, row) == part { return true }
    }
  }

  false
}
