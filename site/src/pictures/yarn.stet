// The dyed threads as they lie on the loom, with a column of pixels for each.
import ../rules/dyes { Color, Rgb }

pub const mm_per_row = 2

// Dye creeps about this many millimeters under the end of a tie.
const creep = 3

// `pixels` has four bytes for each, as a canvas wants them.
pub data Picture { width: Int, height: Int, pixels: List<u8> }

// `dyed` has each bundle's colors, and `threading` and `slips` have an item for each thread.
pub fn yarn_picture(dyed: [List<Color>], threading: [Int], slips: [Int]) -> Picture {
  shades = dyed.map(colors => shades_along(colors))
  length = shades[0].size
  (width, height) = (threading.size, length / mm_per_row)
  var pixels = List.filled(width * height * 4, u8(255))
  for thread, bundle in threading {
    (along, slip, sheen) = (shades[bundle], slips[thread], sheen_of(thread))
    for row in 0..height {
      // A thread that has slid shows a little more of its last color at the other end.
      shade = along[(row * mm_per_row - slip).clamp(0, length - 1)]
      at = (row * width + thread) * 4
      pixels[at] = u8((Int(shade.red) * sheen) >> 8)
      pixels[at + 1] = u8((Int(shade.green) * sheen) >> 8)
      pixels[at + 2] = u8((Int(shade.blue) * sheen) >> 8)
    }
  }

  Picture { width, height, pixels }
}

// No two threads catch the light quite alike. This is out of 256.
fn sheen_of(thread: Int) -> Int { 256 - (thread * thread * 31 + thread * 7) % 101 / 6 }

// The shade at each millimeter, which blends into the next color near the end of a tie.
fn shades_along(colors: [Color]) -> List<Rgb> {
  List.filled_by(colors.size * 10, mm => {
    (cm, into) = (mm / 10, mm % 10)
    neighbor = (if into < 5 { cm - 1 } else { cm + 1 }).clamp(0, colors.size - 1)
    nearness = max(0, creep - min(into, 9 - into))
    blend(colors[cm].rgb(), colors[neighbor].rgb(), nearness * 100 / (2 * creep + 1))
  })
}

fn blend(base: Rgb, other: Rgb, percent: Int) -> Rgb {
  Rgb {
    red: between(base.red, other.red, percent),
    green: between(base.green, other.green, percent),
    blue: between(base.blue, other.blue, percent),
  }
}

fn between(from: Int, to: Int, percent: Int) -> u8 { u8(from + (to - from) * percent / 100) }
