import test_tabs { BoundingBox, BrowserTab, css }
import ../rules/designs { Design }
import ../rules/dyes { Color }
import ../rules/patterns { Pattern }
import ../rules/presets { Preset }
import ../rules/routes { outcome }
import ../rules/samples { beads, lopsided }
import ../rules/slippage { slips }
import ../rules/stripes { Stripe }
import ../rules/tiles { Tile }
import ../rules/windings { Winding }
import ../rules/worksheets { handfuls }
import ../testing/cloth_reading { cloth_point, nearest_color }
import ../testing/driving { open_design, slide }

with test_tabs

test "with no slippage, the cloth has its colors from edge to edge and from end to end" {
  set_time_limit(120s)
  (design, stride) = each((lopsided(), 1), (Preset.bukhara.design(), 5))
  (tab, warp) = (open_design(Design { ..design, slip: 0 }), design.pattern.warp())
  box = tab.bounding_box(css("#cloth"))
  size = (F64(warp.size) / F64(design.sett), F64(design.pattern.length))
  for at, handful in handfuls(design.plan().threading()) {
    (from, to) = (handful.threads.from, handful.threads.to)
    across = F64(from + to) / 2.0 / F64(design.sett)
    for cm in (at % stride)..design.pattern.length by stride {
      // Just above the middle of a centimeter, no thread is in the weft's shadow.
      (x, y) = cloth_point(box, size, across, F64(cm) + 0.44)
      seen = nearest_color(tab.color_at(css("#cloth"), x, y))
      expect (from, cm, seen) == (from, cm, some(outcome(design.baths, warp[from][cm])))
    }
  }
}

// Forty threads, which are undyed for 20 cm and then blue for 20.
fn half_dyed() -> Design {
  drawing = Tile(List.filled(5, "....") + List.filled(5, "####"))
  stripe = Stripe { ..beads(), drawing, threads_per_cell: 10, cm_per_cell: 4 }
  Design { pattern: Pattern { stripes: [stripe], length: 40 }, baths: [:indigo], sett: 4 }
}

// The colors at this level, in the middle of that cloth. None is a gap between the fringe's cords.
fn colors_across(tab: BrowserTab, length: F64, down: F64) -> Set<Color?> {
  (x, y) = cloth_point(tab.bounding_box(css("#cloth")), (10.0, length), 5.0, down)
  Set.of(List.filled_by(7, aside => nearest_color(tab.color_at(css("#cloth"), x + F64(aside), y))))
}

test "the fringe is to scale and has each thread's end color, and take-up stretches nothing" {
  set_time_limit(240s)
  winding = Winding { take_up: each(0, 30), fringe: 10, bottom_waste: 50 }
  tab = open_design(Design { ..half_dyed(), slip: 0, winding })
  wanted: List<(F64, List<Color?>)> = [
    (-0.3, [none]),
    (0.3, [:undyed, none]),
    (9.0, [:undyed, none]),
    (10.44, [:undyed]),
    (29.44, [:undyed]),
    (30.44, [:blue]),
    (49.44, [:blue]),
    (51.0, [:blue, none]),
    (59.7, [:blue, none]),
    (60.3, [none]),
  ]
  for (down, colors) in wanted {
    expect (down, colors_across(tab, 60.0, down)) == (down, Set.of(colors))
  }
}

// How many millimeters below the middle of that cloth a thread turns blue.
fn measured_slip(tab: BrowserTab, box: BoundingBox, thread: Int) -> Int {
  var pale = -100, dark = 100
  while dark - pale > 1 {
    mm = (pale + dark).floor_div(2)
    (x, y) = cloth_point(box, (10.0, 40.0), (F64(thread) + 0.5) / 4.0, (F64(mm) + 200.5) / 10.0)

    // This goes by hue, which the weft's shadow doesn't change.
    seen = tab.color_at(css("#cloth"), x, y)
    if seen.r * 100 > seen.b * 79 { pale = mm } else { dark = mm }
  }

  dark
}

test "each thread of the cloth slips by its own amount, some up and some down" {
  set_time_limit(120s)
  tab = open_design(half_dyed())
  box = tab.bounding_box(css("#cloth"))
  for most in [0, 14, 40] {
    slide(tab, "Slippage", most)
    measured = List.filled_by(40, thread => measured_slip(tab, box, thread))
    expect measured.any(mm => mm <= -most / 3) and measured.any(mm => mm >= most / 3)

    // The picture has a row for every 2 mm.
    for thread, slip in slips(40, most, half_dyed().slip_seed) {
      expect (measured[thread] - slip).abs() <= 1
    }
  }
}
