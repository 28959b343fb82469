// Reads the lettering on a canvas, by finding the shape below that each character is most like.
import test_tabs { BoundingBox, BrowserTab }
import ../rules/spans { Span, runs }

// Each shape is stretched to fill its cells. They suit both DejaVu Sans and Liberation Sans.
const shape_columns = 6
const shape_rows = 8

const a_to_m = """
  ..##.. ####+. .+###+ ####+. ###### ###### .+###+ #+..+# ###### ..+### #+.+#+ ##.... ##..##
  .+##+. #+++#+ +##++# #+++#+ ##++++ ##++++ +#++++ #+..+# ###### ..++## #+.#+. ##.... ##..##
  .+##+. #+..#+ ##...+ #+..## ##.... ##.... ##.... #+..+# ###### ...+## #+##.. ##.... ##++##
  .#++#. #####. #+.... #+..+# #####+ ##++++ #+.+++ ###### ###### ...+## ###+.. ##.... #++++#
  .#++#. ##++#+ #+.... #+..+# ##++++ ###+++ #+.+## ##++## ###### ...+## ###+.. ##.... #+##+#
  +####+ #+..+# +#...+ #+..## ##.... ##.... ##..+# #+..+# ###### ..++## #++#+. ##.... #.##+#
  +#++#+ #+++## +##++# #+++#+ ##++++ ##.... +#+++# #+..+# ###### ++++## #+.+#. ##++++ #.+++#
  #+..+# ####+. .+###+ ####+. ###### ##.... .+###+ #+..+# ###### +###+. #+..## ###### #.+++#
  """

const n_to_z = """
  ##..+# .+##+. #####. .+##+. ####+. .+###. ###### #+..+# #+..+# #.++.# ##..#+ #+..## +#####
  ##+.+# +#++#+ ##++## +#++#+ #+++#+ +#++#+ ++##++ #+..+# +#..#+ #.#+.# .#++#. +#++#+ ++++#+
  ###.+# #+..+# #+..+# #+..+# #+.+#+ ##.... ..##.. #+..+# +#..#+ #.##++ .+##+. .#++#. ...##.
  #+#++# #+..+# #+.+## #+..+# ##++#+ +##++. ..##.. #+..+# .#++#. +++#++ ..##.. .+##+. ..+#+.
  #++#+# #+..+# #####+ #+..+# ####+. .++##+ ..##.. #+..+# .#++#. ++++++ .+##+. ..##.. .+#+..
  #+.### #+..+# #+++.. +#++#+ #+.+#. ....+# ..##.. #+..## .+##+. +#++#+ .#++#. ..##.. .#+...
  #+.+## +#++#+ #+.... ..+#+. #+.+#+ #+++## ..##.. +#++#+ .+##.. +#++#. +#++#+ ..##.. +#++++
  #+..## .+##+. #+.... ...+#+ #+..## +####. ..##.. .###+. ..##.. .#.+#. #+..+# ..##.. ######
  """

const zero_to_nine = """
  .+###. ++#+.. +####. +####+ ...##. +####+ .+###+ ###### +####+ +###+.
  +#..#+ ++++.. ++..++ ++..+# ..++#. ++.... +#+.++ ....#+ #+..+# #+..++
  #+..+# ..++.. ....+# ....+# ..#+#. ++++.. #+.+.. ...+#. #+..++ #+..+#
  #+...# ..++.. ....#+ ..+##+ .+++#. ++++#+ ##++#+ ...#+. .####. #+..+#
  #+...# ..++.. ..+#+. ..++#+ ++.+#. ....+# #+..+# ..+#.. ++..+# +#####
  #+..+# ..++.. .+#+.. ....+# #+++#+ ....+# #+..+# ..++.. #+..+# ....+#
  +#..#+ ..+#.. +#+... ++..+# ++++#+ ++..++ ++..++ ..#+.. #+..+# ++.+#+
  .+###. +####+ ###### +####+ ...+#. +###+. .++##. .+#... +####+ +###+.
  """

pub data Shape { character: Text, cells: List<F64> }

pub const letters = shapes_in(a_to_m, "ABCDEFGHIJKLM") + shapes_in(n_to_z, "NOPQRSTUVWXYZ")
pub const digits = shapes_in(zero_to_nine, "0123456789")

fn shapes_in(art: Str, characters: Str) -> List<Shape> {
  lines = art.lines()
  List.filled_by(characters.size, at => Shape {
    character: "{Char(characters[at])}",
    cells: List.filled_by(shape_columns * shape_rows, cell => {
      mark = lines[cell / shape_columns][at * (shape_columns + 1) + cell % shape_columns]
      F64(".+#".bytes.find(mark) else panic("not a shade"))
    }),
  })
}

// What some lettering says, and the least box that holds it.
pub data Lettering { text: Text, box: BoundingBox }

// The canvas has two dots to a pixel.
const dot = 0.5

// How dark each dot is, in columns from the left.
type Ink = List<List<Int>>

// It's none if the box is blank. A character that's like none of the shapes reads as "?".
pub fn lettering_in(tab: BrowserTab, canvas: Str, box: BoundingBox, shapes: [Shape]) -> Lettering? {
  (left, top) = ((box.x / dot).round() * dot, (box.y / dot).round() * dot)
  ink: Ink = List.filled_by(
    dots_in(box.width),
    column => List.filled_by(dots_in(box.height), row => {
      tab.color_at(canvas, left + (F64(column) + 0.5) * dot, top + (F64(row) + 0.5) * dot).a
    }),
  )

  faintest = (try ink.filter_map(column => column.max()).max()) / 2 + 1
  patches = runs(ink.map(column => column.any(amount => amount >= faintest)))
  (first, last) = (try patches.first(), try patches.last())
  rows = inked_rows(ink, faintest)
  Lettering {
    text: patches.map(patch => read_patch(ink[patch.from..patch.to], faintest, shapes)).join(""),
    box: BoundingBox {
      x: left + F64(first.from) * dot,
      y: top + F64(rows.from) * dot,
      width: F64(last.to - first.from) * dot,
      height: F64(rows.to - rows.from) * dot,
    },
  }
}

fn dots_in(length: F64) -> Int { (length / dot).to_int_clamped(0, 1000) }

fn inked_rows(ink: [List<Int>], faintest: Int) -> Span {
  found = runs(List.filled_by(ink[0].size, row => ink.any(column => column[row] >= faintest)))
  Span { from: found[0].from, to: found[found.size - 1].to }
}

// A patch of ink is a decimal point, one character, or two that touch, as the feet of AA do.
fn read_patch(ink: [List<Int>], faintest: Int, shapes: [Shape]) -> Text {
  if ink.size <= 3 and inked_rows(ink, faintest).size() <= 3 { return "." }
  var best = best_match(ink, faintest, shapes)
  for cut in ink.size / 3 + 1..ink.size * 2 / 3 {
    (one, other) =
      (best_match(ink[..cut], faintest, shapes), best_match(ink[cut..], faintest, shapes))
    likeness = min(one.likeness, other.likeness)
    if likeness > best.likeness { best = Match { text: one.text + other.text, likeness } }
  }

  best.text
}

data Match { text: Text, likeness: F64 }

fn best_match(ink: [List<Int>], faintest: Int, shapes: [Shape]) -> Match {
  cells = cells_of(ink, inked_rows(ink, faintest))
  var best = Match { text: "?", likeness: 0.88 }
  for shape in shapes {
    likeness = overlap(cells, shape.cells)
      / (overlap(cells, cells) * overlap(shape.cells, shape.cells)).sqrt()
    if likeness > best.likeness { best = Match { text: shape.character, likeness } }
  }

  best
}

// Each of a shape's cells is sampled at this many points each way.
const samples = 4

fn cells_of(ink: [List<Int>], rows: Span) -> List<F64> {
  var cells = List.filled(shape_columns * shape_rows, 0.0)
  (across, down) = (shape_columns * samples, shape_rows * samples)
  for x in 0..across {
    for y in 0..down {
      column = (2 * x + 1) * ink.size / (2 * across)
      row = rows.from + (2 * y + 1) * (rows.to - rows.from) / (2 * down)
      cells[y / samples * shape_columns + x / samples] += F64(ink[column][row])
    }
  }

  cells
}

fn overlap(one: [F64], other: [F64]) -> F64 {
  var total = 0.0
  for at, amount in one { total += amount * other[at] }
  total
}
