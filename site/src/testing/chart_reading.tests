// Reads a binding chart back from its pixels, and compares it with the plan.
import test_tabs { BoundingBox, BrowserTab, TestColor, css, wait }
import ../rules/designs { Design }
import ../rules/dyes { Color }
import ../rules/plans { Plan }
import ../rules/spans { Span }
import ../rules/windings { Winding }
import ./cloth_reading { nearest_color }
import ./lettering { Lettering, digits, lettering_in, letters }

pub data Chart {
  tab: BrowserTab,
  canvas: Text,
  bundles: Span,
  length: Int,
  winding: Winding,
  lane_width: F64,
  cm_height: F64,
}

// The chart in this canvas, which should have a lane for each of these bundles.
pub fn chart_in(
  tab: BrowserTab,
  canvas: Str,
  bundles: Span,
  length: Int,
  winding: Winding = Winding {},
) -> Chart {
  box = tab.bounding_box(canvas)
  lane_width = min(64.0, (box.width - 52.0) / F64(bundles.to - bundles.from))
  cm_height = (box.height - 56.0) / F64(length + 2 * winding.fringe)
  Chart { tab, canvas, bundles, length, winding, lane_width, cm_height }
}

// The chart on the screen, while this design is open.
pub fn chart_of(tab: BrowserTab, design: Design) -> Chart {
  bundles = Span { from: 0, to: design.plan().bundles.size }
  chart_in(tab, css("#chart"), bundles, design.pattern.length, winding: design.winding)
}

// The same for the first design. Its beads have 4 different threads, its pomegranate 11 and its
// cloud 13. The gold band adds one, and the plum band is the same as the beads' edge.
pub fn first_chart(tab: BrowserTab) -> Chart {
  chart_in(tab, css("#chart"), Span { from: 0, to: 29 }, 108)
}

pub fn Chart.middle_of(self, bundle: Int) -> F64 {
  38.0 + @lane_width * (F64(bundle - @bundles.from) + 0.5)
}

// This is where the picture of the cloth has that centimeter.
pub fn Chart.level_of(self, cm: F64) -> F64 { 28.0 + @cm_height * (F64(@winding.fringe) + cm) }

// Where the yarn is this many centimeters from the mark.
pub fn Chart.level_on_yarn(self, cm: F64) -> F64 {
  @level_of((cm - F64(@winding.fringe)) * 100.0 / F64(100 + @winding.take_up))
}

pub fn Chart.point_at(self, bundle: Int, level: F64) {
  @tab.point_at(@canvas, @middle_of(bundle), level)
  wait(100ms)
}

// `aside` is a share of the lane's width from its middle, and `down` is in pixels.
pub fn Chart.pixel(self, bundle: Int, cm: Int, aside: F64, down: F64 = 0.0) -> TestColor {
  @tab.color_at(@canvas, @middle_of(bundle) + aside * @lane_width, @level_of(F64(cm) + 0.5) + down)
}

// One centimeter in every `stride` of each bundle, and its last. Neighbors get different ones. They
// go on into the fringes, from tip to tip.
pub fn Chart.samples(self, stride: Int) -> List<(Int, Int)> {
  beyond = @winding.fringe * 100 / (100 + @winding.take_up)
  var samples = List<(Int, Int)>()
  for bundle in @bundles.from..@bundles.to {
    for cm in -beyond..@length + beyond {
      if (bundle + cm) % stride == 0 or cm == @length - 1 { samples.push((bundle, cm)) }
    }
  }

  samples
}

pub fn Chart.expect_step(self, plan: Plan, step: Int, stride: Int) {
  colors = List.filled_by(plan.bundles.size, at => plan.dyed(at, min(step + 1, plan.baths.size)))
  for (bundle, down) in @samples(stride) {
    (binding, cm) = (plan.bindings[bundle], down.clamp(0, @length - 1))
    ties = binding.ties.filter(tie => tie.along.from <= cm < tie.along.to)
    wanted = Reading {
      surface: match ties.first_where(tie => tie.baths.from <= step < tie.baths.to) {
        none => :yarn(colors[bundle][cm])
        some(tie) => if tie.baths.from == step { :new_tie } else { :old_tie }
      },
      is_faded: binding.is_dipped.get(step) == false,
      is_flagged: plan.flagged.has(plan.bundles[bundle].colors[cm]),
      is_dashed: @can_read_dashes() and ties.any(tie => tie.baths.to == step),
    }

    expect (step, bundle, down, @reading_at(bundle, down)) == (step, bundle, down, wanted)
  }
}

type Surface = yarn(Color?) | new_tie | old_tie
data Reading { surface: Surface, is_faded: Bool, is_flagged: Bool, is_dashed: Bool }

const flag_color = TestColor { r: 240, g: 20, b: 74, a: 255 }

// What's in the middle of a lane, such as "flag", "new tie", "plum" or "faded undyed".
pub fn Chart.shows(self, bundle: Int, cm: Int) -> Text {
  seen = @pixel(bundle, cm, 0.0)
  if seen == flag_color { return "flag" }
  name = match surface_of(seen) {
    :yarn(color) => color?.name else "nothing"
    :new_tie => "new tie"
    :old_tie => "old tie"
  }

  if seen.a < 255 { "faded {name}" } else { name }
}

// A flag runs down the middle of a lane, the yarn shows beside it, and dashes go down the edge.
fn Chart.reading_at(self, bundle: Int, cm: Int) -> Reading {
  seen = @pixel(bundle, cm, 0.21)
  surface = surface_of(seen)
  Reading {
    surface,
    is_faded: seen.a < 255,
    is_flagged: @pixel(bundle, cm, 0.0) == flag_color,
    is_dashed: @can_read_dashes()
      and surface is :yarn(_)
      and [-1.0, 1.0].any(down => @pixel(bundle, cm, 0.4, down: down).a > 64),
  }
}

// On a finer chart, a whole centimeter can fall between two dashes.
pub fn Chart.can_read_dashes(self) -> Bool { @cm_height >= 4.0 }

fn surface_of(seen: TestColor) -> Surface {
  if seen.a == 0 { return :yarn(none) }

  // In a faded lane the yarn shows through a tie, so it's told by being two layers deep.
  if 100 < seen.a < 255 { return :old_tie }
  if (seen.r - seen.g).abs() < 6 and (seen.r - seen.b).abs() < 6 {
    return if seen.r < 160 { :new_tie } else { :old_tie }
  }

  :yarn(nearest_color(TestColor { ..seen, a: 255 }))
}

// A name is in one of two rows.
pub fn Chart.name_above(self, bundle: Int) -> Lettering? {
  top = @level_on_yarn(0.0)
  lower = lettering_in(@tab, @canvas, @box_in_lane(bundle, top - 9.0), letters)
  if lower is none {
    lettering_in(@tab, @canvas, @box_in_lane(bundle, top - 21.0), letters)
  } else {
    lower
  }
}

// Each of these names is above its lane, beginning with this bundle's, and is clear of the last.
pub fn Chart.expect_names(self, first: Int, names: Str) {
  var last: BoundingBox? = none
  for at, name in names.words().list() {
    seen = @name_above(first + at) else panic("lane {name} has no name")
    expect (first + at, seen.text) == (first + at, "{name}")

    // A small c has the shape of a capital.
    expect seen.box.height >= 7.0
    if last is some(box) { expect (name, are_apart(box, seen.box)) == (name, true) }
    last = seen.box
  }
}

// A space within a line of these names would be 3 or 4 pixels.
pub fn are_apart(left: BoundingBox, right: BoundingBox) -> Bool {
  across = right.x - (left.x + left.width)
  across >= 5.5 or (across >= 0.0 and (left.y - right.y).abs() >= 11.5)
}

pub fn Chart.count_below(self, bundle: Int) -> Lettering? {
  bottom = @level_of(F64(@length)) + @level_of(0.0) - @level_on_yarn(0.0)
  lettering_in(@tab, @canvas, @box_in_lane(bundle, bottom + 10.5), digits)
}

pub fn Chart.number_on_ruler(self, cm: F64) -> Lettering? {
  box = BoundingBox { x: 0.0, y: @level_on_yarn(cm) - 6.0, width: 29.5, height: 12.0 }
  lettering_in(@tab, @canvas, box, digits)
}

fn Chart.box_in_lane(self, bundle: Int, level: F64) -> BoundingBox {
  BoundingBox {
    x: @middle_of(bundle) - @lane_width / 2.0,
    y: level - 6.0,
    width: @lane_width,
    height: 12.0,
  }
}
