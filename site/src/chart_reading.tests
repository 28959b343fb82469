// Reads a binding chart back from its pixels, and compares it with the plan.
import test_tabs { BrowserTab, TestColor }
import ./looking { nearest_color }
import ./rules/dyes { Color }
import ./rules/plans { Plan }
import ./rules/spans { Span }

pub data Chart {
  tab: BrowserTab,
  canvas: Text,
  bundles: Span,
  length: Int,
  lane_width: F64,
  cm_height: F64,
}

// The chart in this canvas, which should have a lane for each of these bundles.
pub fn chart_in(tab: BrowserTab, canvas: Str, bundles: Span, length: Int) -> Chart {
  box = tab.bounding_box(canvas)
  lane_width = min(64.0, (box.width - 52.0) / F64(bundles.to - bundles.from))
  Chart { tab, canvas, bundles, length, lane_width, cm_height: (box.height - 56.0) / F64(length) }
}

pub fn Chart.middle_of(self, bundle: Int) -> F64 {
  38.0 + @lane_width * (F64(bundle - @bundles.from) + 0.5)
}

pub fn Chart.level_of(self, cm: F64) -> F64 { 28.0 + @cm_height * cm }

// `aside` is a share of the lane's width from its middle, and `down` is in pixels.
pub fn Chart.pixel(self, bundle: Int, cm: Int, aside: F64, down: F64 = 0.0) -> TestColor {
  @tab.color_at(@canvas, @middle_of(bundle) + aside * @lane_width, @level_of(F64(cm) + 0.5) + down)
}

// One centimeter in every `stride` of each bundle, and its last. Neighbors get different ones.
pub fn Chart.spots(self, stride: Int) -> List<(Int, Int)> {
  var spots = List<(Int, Int)>()
  for bundle in @bundles.from..@bundles.to {
    for cm in 0..@length {
      if (bundle + cm) % stride == 0 or cm == @length - 1 { spots.push((bundle, cm)) }
    }
  }

  spots
}

pub fn Chart.expect_step(self, plan: Plan, step: Int, stride: Int) {
  colors = List.filled_by(plan.bundles.size, at => plan.dyed(at, min(step + 1, plan.baths.size)))
  for (bundle, cm) in @spots(stride) {
    binding = plan.bindings[bundle]
    ties = binding.ties.filter(tie => tie.along.from <= cm < tie.along.to)
    wanted = Reading {
      surface: match ties.first_where(tie => tie.baths.from <= step < tie.baths.to) {
        none => :yarn(colors[bundle][cm])
        some(tie) => if tie.baths.from == step { :new_tie } else { :old_tie }
      },
      is_faded: binding.is_dipped.get(step) == false,
      is_flagged: plan.flagged.has(plan.bundles[bundle].colors[cm]),
      is_dashed: @can_read_dashes() and ties.any(tie => tie.baths.to == step),
    }

    expect (step, bundle, cm, @reading_at(bundle, cm)) == (step, bundle, cm, wanted)
  }
}

type Surface = yarn(Color?) | new_tie | old_tie
data Reading { surface: Surface, is_faded: Bool, is_flagged: Bool, is_dashed: Bool }

// A flag runs down the middle of a lane, the yarn shows beside it, and dashes go down the edge.
fn Chart.reading_at(self, bundle: Int, cm: Int) -> Reading {
  seen = @pixel(bundle, cm, 0.21)
  surface = surface_of(seen)
  Reading {
    surface,
    is_faded: seen.a < 255,
    is_flagged: @pixel(bundle, cm, 0.0) == TestColor { r: 240, g: 20, b: 74, a: 255 },
    is_dashed: @can_read_dashes()
      and surface is :yarn(_)
      and [-1.0, 1.0].any(down => @pixel(bundle, cm, 0.4, down: down).a > 64),
  }
}

// On a finer chart, a whole centimeter can fall between two dashes.
pub fn Chart.can_read_dashes(self) -> Bool { @cm_height >= 4.0 }

fn surface_of(seen: TestColor) -> Surface {
  if seen.a == 0 { return :yarn(none) }

  // In a faded lane the yarn shows through a tie, so it's told by being two layers deep.
  if 100 < seen.a < 255 { return :old_tie }
  if (seen.r - seen.g).abs() < 6 and (seen.r - seen.b).abs() < 6 {
    return if seen.r < 160 { :new_tie } else { :old_tie }
  }

  :yarn(nearest_color(TestColor { ..seen, a: 255 }))
}

// Lettering is read by counting its closed loops, as B has two and C has none, since that's the
// same in any plain font.
pub fn loops_in(text: Str) -> Int {
  text.bytes.sum(letter => if "8B".has(letter) { 2 } else { Int("0469ADOPQR".has(letter)) })
}

pub fn Chart.loops_above(self, bundle: Int) -> Int? {
  @loops_around(@middle_of(bundle), 16.0, (16, 16))
}

pub fn Chart.loops_below(self, bundle: Int) -> Int? {
  @loops_around(@middle_of(bundle), @level_of(F64(@length)) + 10.5, (16, 12))
}

pub fn Chart.loops_on_ruler(self, cm: Int) -> Int? {
  @loops_around(18.0, @level_of(F64(cm)), (24, 12))
}

// The loops in a box of this size. It's none if the box is blank, or cuts through the ink.
fn Chart.loops_around(self, x: F64, y: F64, size: (Int, Int)) -> Int? {
  // The canvas has two dots to a pixel.
  (columns, rows) = (size.0 * 2, size.1 * 2)
  ink = List.filled_by(columns * rows, dot => {
    (across, down) = (F64(dot % columns - size.0) / 2.0, F64(dot / columns - size.1) / 2.0)
    @tab.color_at(@canvas, x + across + 0.25, y + down + 0.25).a
  })

  darkest = try ink.max()
  if darkest == 0 { return none }
  var is_blank = ink.map(amount => amount * 2 < darkest)
  for dot, blank in is_blank {
    is_edge = [0, columns - 1].has(dot % columns) or [0, rows - 1].has(dot / columns)
    if is_edge and not blank { return none }
  }

  // Each blank patch is a loop, but for the one around the lettering.
  var patches = 0
  while is_blank.find(true) is some(start) {
    fill_patch(edit is_blank, start, columns)
    patches += 1
  }

  patches - 1
}

fn fill_patch(edit is_blank: List<Bool>, start: Int, columns: Int) {
  var waiting: List<Int> = [start]
  while waiting.pop() is some(dot) {
    if is_blank.get(dot) != true { continue }
    is_blank[dot] = false
    waiting.extend([dot - 1, dot + 1, dot - columns, dot + columns])
  }
}
