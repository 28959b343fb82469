// The dyed threads as they lie on the loom, with a column of pixels for each.
import ../rules/dyes { Color, Rgb }

pub const mm_per_row = 2

// Dye creeps about this many millimeters under the end of a tie.
const creep = 3

// `pixels` has four bytes for each, as a canvas wants them.
pub data Picture { width: Int, height: Int, pixels: List<u8> }

// A thread from tip to tip, with this many centimeters of fringe at each end.
pub fn with_fringe(colors: [Color], fringe: Size) -> List<Color> {
  require colors.size > 0
  claim result.size == colors.size + 2 * fringe
  claim every cm, color in colors { result[fringe + cm] == color }
  claim every cm in 0..fringe {
    result[cm] == colors[0] and result[result.size - 1 - cm] == colors[colors.size - 1]
  }

  List.filled_by(colors.size + 2 * fringe, cm => colors[(cm - fringe).clamp(0, colors.size - 1)])
}

// `dyed` has each bundle's colors, and `threading` and `slips` have an item for each thread.
pub fn yarn_picture(dyed: [List<Color>], threading: [Int], slips: [Int]) -> Picture {
  require every colors in dyed { colors.size == dyed[0].size }
  claim result.width == threading.size and result.height * mm_per_row == dyed[0].size * 10
  claim result.pixels.size == result.width * result.height * 4

  // No thread is see-through.
  claim every at, byte in result.pixels { at % 4 != 3 or byte == 255 }

  // Every thread shows its own bundle from end to end, moved up or down by its own slip.
  claim every thread, bundle in threading {
    every row in 0..result.height {
      shows(result.pixels, result.width, thread, row, shades_along(dyed[bundle]), slips[thread])
    }
  }

  shades = dyed.map(colors => shades_along(colors))
  length = shades[0].size
  (width, height) = (threading.size, length / mm_per_row)
  var pixels = List.filled(width * height * 4, u8(255))
  for thread, bundle in threading {
    // The columns to the left are done.
    invariant every done in 0..thread {
      0 <= threading[done] < shades.size and done < slips.size and every row in 0..height {
        shows(pixels, width, done, row, shades[threading[done]], slips[done])
      }
    }

    (along, slip, sheen) = (shades[bundle], slips[thread], sheen_of(thread))
    spec before = pixels
    for row in 0..height {
      // This column is done above this row, and no other has changed.
      invariant every other in 0..thread {
        every level in 0..height {
          rgb_at(pixels, level * width + other) == rgb_at(before, level * width + other)
        }
      }

      invariant every above in 0..row { shows(pixels, width, thread, above, along, slip) }

      // A thread that has slid shows a little more of its last color at the other end.
      shade = along[(row * mm_per_row - slip).clamp(0, length - 1)]
      at = (row * width + thread) * 4
      pixels[at] = u8((Int(shade.red) * sheen) >> 8)
      pixels[at + 1] = u8((Int(shade.green) * sheen) >> 8)
      pixels[at + 2] = u8((Int(shade.blue) * sheen) >> 8)
    }
  }

  Picture { width, height, pixels }
}

// Whether a thread's pixel has the shade from `slip` millimeters further up, in that thread's
// light.
spec fn shows(pixels: [u8], width: Int, thread: Size, row: Int, along: [Rgb], slip: Int) -> Bool {
  shade = along.get(max(0, min(row * mm_per_row - slip, along.size - 1))) else return false
  sheen = sheen_of(thread)
  rgb_at(pixels, row * width + thread)
    == (Int(shade.red) * sheen / 256, Int(shade.green) * sheen / 256, Int(shade.blue) * sheen / 256)
}

spec fn rgb_at(pixels: [u8], pixel: Int) -> (Int, Int, Int) {
  if pixel < 0 or pixel * 4 + 3 >= pixels.size { return (-1, -1, -1) }
  (Int(pixels[pixel * 4]), Int(pixels[pixel * 4 + 1]), Int(pixels[pixel * 4 + 2]))
}

// No two threads catch the light quite alike. This is out of 256.
fn sheen_of(thread: Size) -> Int {
  claim 240 <= result <= 256

  phase = thread % 101
  256 - (phase * phase * 31 + phase * 7) % 101 / 6
}

// The shade at each millimeter, which blends into the next color near the end of a tie.
fn shades_along(colors: [Color]) -> List<Rgb> {
  claim result.size == colors.size * 10

  // Each millimeter has just its centimeter's color, unless another begins within 3 mm.
  claim every mm, shade in result {
    (above, below) = (colors[max(mm - 3, 0) / 10], colors[min((mm + 3) / 10, colors.size - 1)])
    if above == below { shade == colors[mm / 10].rgb() }
  }

  List.filled_by(colors.size * 10, mm => {
    (cm, into) = (mm / 10, mm % 10)
    neighbor = (if into < 5 { cm - 1 } else { cm + 1 }).clamp(0, colors.size - 1)
    nearness = max(0, creep - min(into, 9 - into))
    blend(colors[cm].rgb(), colors[neighbor].rgb(), nearness * 100 / (2 * creep + 1))
  })
}

fn blend(base: Rgb, other: Rgb, percent: Int) -> Rgb {
  Rgb {
    red: between(base.red, other.red, percent),
    green: between(base.green, other.green, percent),
    blue: between(base.blue, other.blue, percent),
  }
}

fn between(from: Int, to: Int, percent: Int) -> u8 { u8(from + (to - from) * percent / 100) }
