// A tile is one repeat of a motif, on a grid. It says which part of the motif each cell is in, and
// leaves the colors to the stripe that uses it.
import json { Json }

pub table Part | label: Str | symbol: u8 {
  ground       | "Ground"   | '.'
  outline      | "Outline"  | '#'
  fill         | "Fill"     | 'o'
  accent       | "Accent"   | '*'
}

const max_cells = 40

pub type Tile { pub readonly rows: List<Text> } where is_grid(rows)
  claim has_only_parts(@rows)

pub Tile is Json

fn is_grid(rows: [Text]) -> Bool {
  1 <= rows.size <= max_cells
    and 1 <= rows[0].size <= max_cells
    and rows.all(row => row.size == rows[0].size)
}

fn has_only_parts(rows: [Text]) -> Bool {
  rows.all(row => row.bytes.all(symbol => part_for(symbol) is not none))
}

fn part_for(symbol: u8) -> Part? { Part.all.first_where(part => part.symbol == symbol) }

pub fn Tile.new(take rows: List<Text>) -> Tile {
  require has_only_parts(rows)

  Tile { rows }
}

pub fn Tile.width(self) -> Int { @rows[0].size }

pub fn Tile.height(self) -> Int { @rows.size }

pub fn Tile.part_at(self, column: Int, row: Int) -> Part {
  // No cell is taken for a part that it isn't.
  claim result.symbol == @rows[row][column]

  part_for(@rows[row][column]) else panic("a tile has only parts")
}

pub fn Tile.has(self, part: Part) -> Bool {
  for row in 0..@height() {
    for column in 0..@width() {
      if @part_at(column, row) == part { return true }
    }
  }

  false
}

pub fn blank_tile() -> Tile { Tile(List.filled(24, ".".repeat(21))) }

pub data Cell { column: Int, row: Int }

pub fn Tile.nearest_cell(self, cell: Cell) -> Cell {
  Cell { column: cell.column.clamp(0, @width() - 1), row: cell.row.clamp(0, @height() - 1) }
}

// The tile with a line drawn across it, and that line's reflection too if it `is_mirrored`. The
// line may run off the edge.
pub fn Tile.with_line(self, from: Cell, to: Cell, part: Part, is_mirrored: Bool) -> Tile {
  cells = line_between(from, to)
  var rows: List<Text> = List.filled(@height(), "")
  for row in 0..@height() {
    for column in 0..@width() {
      opposite = Cell { column: @width() - 1 - column, row }
      is_hit = cells.has(Cell { column, row }) or (is_mirrored and cells.has(opposite))
      rows[row].push((if is_hit { part } else { @part_at(column, row) }).symbol)
    }
  }

  Tile(rows)
}

fn line_between(from: Cell, to: Cell) -> List<Cell> {
  (across, down) = (to.column - from.column, to.row - from.row)
  steps = max(1, max(across.abs(), down.abs()))
  List.filled_by(steps + 1, step => Cell {
    column: from.column + (across * step + steps / 2).floor_div(steps),
    row: from.row + (down * step + steps / 2).floor_div(steps),
  })
}
