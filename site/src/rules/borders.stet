// A tie can only begin where a bundle's color changes, so its ties can be counted from those
// borders.
import ./dyes { Color }
import ./spans { Span }
import ./ties { ties_begun, ties_down_to }

// How many times one color comes just below another. The top of a bundle has none above it.
pub data Border { above: Int?, below: Int, times: Int }

// A bundle's colors. `indexes` has each centimeter's, as an index into `palette`, and the borders
// name theirs in the same way.
pub type Coloring {
  pub readonly palette: List<Color>,
  pub readonly indexes: List<Int>,
  pub readonly borders: List<Border>,
}
  claim every index in @indexes { 0 <= index < @palette.size }
  claim every index in 0..@palette.size { @indexes.has(index) }
  claim every border in @borders { border.fits(@palette.size) }

  // However each color is tied, the borders give the same count as going down the bundle.
  claim every tied: List<List<Span>> {
    if tied.size == @palette.size {
      ties_at_borders(@borders, tied)
        == ties_down_to(@indexes.size, @indexes.map(index => tied[index]))
    }
  }

pub spec fn Border.fits(self, color_count: Int) -> Bool {
  @times > 0 and 0 <= @below < color_count and 0 <= (@above else 0) < color_count
}

// `tied` has the stretches of each color of the palette, or of the first few.
pub spec fn ties_at_borders(borders: [Border], tied: [List<Span>]) -> Int {
  borders.sum(border => border.times * ties_below(border.above, border.below, tied))
}

pub spec fn ties_below(above: Int?, below: Int, tied: [List<Span>]) -> Int {
  here = tied.get(below) else return 0
  index = above else return here.size
  other = tied.get(index) else return 0
  ties_begun(other, here)
}

pub fn coloring_of(colors: [Color]) -> Coloring {
  claim result.indexes.size == colors.size
  claim every cm, color in colors { result.palette[result.indexes[cm]] == color }
  claim every later in 0..result.palette.size {
    every earlier in 0..later { result.palette[earlier] != result.palette[later] }
  }

  var palette = List<Color>(), indexes = List<Int>()
  for color in colors {
    index = palette.find(color) else palette.size
    if index == palette.size { palette.push(color) }
    indexes.push(index)
  }

  Coloring { palette, indexes, borders: borders_in(indexes, palette.size) }
}

fn borders_in(indexes: [Int], color_count: Size) -> List<Border> {
  proved require every index in indexes { 0 <= index < color_count }
  claim every border in result { border.fits(color_count) }
  claim every tied: List<List<Span>> {
    if tied.size == color_count {
      ties_at_borders(result, tied) == ties_down_to(indexes.size, indexes.map(index => tied[index]))
    }
  }

  var borders = List<Border>()
  for cm, below in indexes {
    invariant every tied: List<List<Span>> {
      if tied.size == color_count {
        ties_at_borders(borders, tied) == ties_down_to(cm, indexes.map(index => tied[index]))
      }
    }

    above = indexes.get(cm - 1)
    if above == below { continue }
    if borders.find_where(border => border.above == above and border.below == below) is some(at) {
      borders[at].times += 1
    } else {
      borders.push(Border { above, below, times: 1 })
    }
  }

  borders
}

// So a search can give up as soon as the first few colors need too many.
pub proof fn more_colors_need_more_ties(
  coloring: Coloring,
  first: [List<Span>],
  tied: [List<Span>],
) {
  require first.size <= tied.size and first == tied[..first.size]
  claim ties_at_borders(coloring.borders, first) <= ties_at_borders(coloring.borders, tied)
}
