// Where the woven cloth's centimeters are on the yarn. A point on the yarn is measured from a mark
// at the top of the fringe.
import ./folds { layer_length, tied_with }
import ./lengths { Millimeters, Range, from_cm }
import ./spans { Span }
import ./windings { Winding }

// The woven cloth's length. The bound is far past any pattern's, and only rules out an overflow.
pub type Centimeters = Int where 0 <= it <= 4_000_000_000

pub data Tape { length: Centimeters, winding: Winding, is_folded: Bool = false }

fn Tape.fringe(self) -> Millimeters { from_cm(@winding.fringe) }

// How much yarn this much cloth needs, exactly. A percent of a centimeter is 0.1 mm.
fn Tape.stretched(self, cm: Int) -> Millimeters { Millimeters(0.1) * cm * (100 + @winding.take_up) }

// The claims convert for themselves, so that they can't share a slip in `from_cm`.
spec fn centimeters(count: Int) -> Millimeters { Millimeters(10) * count }

// Where a centimeter of the cloth would begin if nothing were rounded.
spec fn Tape.exact_point(self, cm: Int) -> Millimeters {
  centimeters(@winding.fringe) + centimeters(cm) + Millimeters(0.1) * @winding.take_up * cm
}

// Where a centimeter of the cloth begins.
pub fn Tape.point(self, cm: Int) -> Millimeters {
  require cm >= 0

  // It's the nearest millimeter to the exact point, and the later one of two that are as near.
  claim result % 1 == 0 and -0.5 < result - @exact_point(cm) <= 0.5

  beyond = @stretched(cm) + 0.5
  beyond - beyond % 1 + @fringe()
}

// The yarn that's woven.
pub fn Tape.cloth(self) -> Range { Range { from: @point(0), to: @point(@length) } }

// The bottom fringe's tip.
pub fn Tape.tip(self) -> Millimeters {
  claim result % 1 == 0
    and -0.5 < result - (@exact_point(@length) + centimeters(@winding.fringe)) <= 0.5

  @point(@length) + @fringe()
}

// The yarn that's dyed as this stretch of the cloth is. At an end, that takes in the fringe.
pub fn Tape.range(self, along: Span) -> Range {
  // With no take-up and no fringe, the yarn's centimeters are the cloth's.
  claim if @winding.take_up == 0 and @winding.fringe == 0 {
    result.from == centimeters(along.from) and result.to == centimeters(along.to)
  }

  Range { from: @border(along.from), to: @border(along.to) }
}

fn Tape.border(self, cm: Int) -> Millimeters {
  if cm == 0 { 0 } else if cm == @length { @tip() } else { @point(cm) }
}

// The centimeter of the cloth whose color the yarn has at this point.
pub fn Tape.cm_at(self, point: Millimeters) -> Int {
  require @length > 0
  claim 0 <= result < @length
  claim result == 0 or @point(result) <= point
  claim result == @length - 1 or point < @point(result + 1)

  // Each fringe carries on the color at its end.
  claim if point < @cloth().from { result == 0 }
  claim if point >= @cloth().to { result == @length - 1 }

  // A millimeter goes with the centimeter that's just above its middle.
  into_cloth = point - @point(0)
  middle = into_cloth - into_cloth % 1 + 0.5
  (middle.ceil_div(@stretched(1)) - 1).clamp(0, @length - 1)
}

// A range is between the tips, and has just the yarn that's dyed as its own centimeters are.
pub proof fn ranges_follow_the_cloth(tape: Tape, along: Span, point: Millimeters) {
  require 0 <= along.from < along.to <= tape.length and 0 <= point < tape.tip()
  claim 0 <= tape.range(along).from < tape.range(along).to <= tape.tip()
  claim tape.range(along).has(point) == along.has(tape.cm_at(point))
}

// Where a folded bundle turns back. It's the middle of the cloth, whatever waste each end has. It
// isn't rounded, since that would move the whole lower layer by twice as much.
pub fn Tape.fold(self) -> Millimeters {
  claim 2 * result == @exact_point(0) + @exact_point(@length)

  Millimeters.units(@stretched(@length).units / 2) + @fringe()
}

// A tie that begins or ends at this centimeter does so on the lower layer too, and that's within
// half a millimeter of the exact point of its reflection.
pub proof fn the_lower_layer_follows_the_cloth(tape: Tape, cm: Size) {
  require cm <= tape.length
  claim -0.5 <= 2 * tape.fold() - tape.point(cm) - tape.exact_point(tape.length - cm) <= 0.5

  // A tie at the mark wraps the bottom fringe's very tip, and has yarn under it there.
  claim 2 * tape.fold() == tape.exact_point(tape.length) + centimeters(tape.winding.fringe)
  claim tape.mark() + 2 * tape.fold() <= tape.cut_length()
}

// How far down from the mark the ties are measured.
pub fn Tape.reach(self) -> Millimeters {
  if @is_folded { @fold() } else { @tip() }
}

// The range that the lists give for a tie. One that reaches the fold ends exactly there, whichever
// way its last centimeter would have been rounded.
pub fn Tape.tie_range(self, along: Span) -> Range {
  claim result.from == @range(along).from
  claim result.to == if @is_folded and 2 * along.to >= @length { @fold() } else { @range(along).to }

  range = @range(along)
  reaches_fold = @is_folded and along.to >= layer_length(@length, @is_folded)
  if reaches_fold { Range { ..range, to: @fold() } } else { range }
}

// The centimeter of the top layer whose ties a point has. Rounding can leave a sliver of the next
// one above the fold, and that's wrapped with the last.
pub spec fn Tape.cm_tied_at(self, point: Millimeters) -> Int {
  tied_with(@cm_at(point), @length, @is_folded)
}

// A tie's range is within reach, and has just the yarn there that's dyed as its centimeters are.
pub proof fn tie_ranges_follow_the_cloth(tape: Tape, along: Span, point: Millimeters) {
  require 0 <= along.from < along.to <= layer_length(tape.length, tape.is_folded)
  require 0 <= point < tape.reach()
  claim 0 <= tape.tie_range(along).from < tape.tie_range(along).to <= tape.reach()
  claim tape.tie_range(along).has(point) == along.has(tape.cm_tied_at(point))
}

// No color strays by more than half a millimeter, on either layer. Yarn that's further than that
// inside a centimeter's exact bounds, or in its fringe, is under just that centimeter's ties.
pub proof fn no_color_strays(tape: Tape, along: Span, cm: Size, point: Millimeters) {
  require 0 <= along.from < along.to <= layer_length(tape.length, tape.is_folded)
  require cm < tape.length
  require 0 <= point < (if tape.is_folded { 2 * tape.fold() } else { tape.tip() })
  require cm == 0 or tape.exact_point(cm) + 0.5 <= point
  require cm == tape.length - 1 or point < tape.exact_point(cm + 1) - 0.5

  spec on_top = if point < tape.reach() { point } else { 2 * tape.fold() - 0.01 - point }
  claim tape.tie_range(along).has(on_top) == along.has(tied_with(cm, tape.length, tape.is_folded))

  // The point is in the range of a tie on its own centimeter alone.
  top = tied_with(cm, tape.length, tape.is_folded)
  own = Span { from: top, to: top + 1 }
  prove tape.tie_range(own).has(on_top)
  tie_ranges_follow_the_cloth(tape, own, on_top)
  tie_ranges_follow_the_cloth(tape, along, on_top)
}

// How far the mark is from the top cut end. The fringe is cut from the waste.
pub fn Tape.mark(self) -> Millimeters {
  claim result + centimeters(@winding.fringe)
    == centimeters(max(@winding.top_waste, @winding.fringe))

  // The mark is on the yarn, and the loom has its waste above the cloth.
  claim result >= 0 and result + @cloth().from >= centimeters(@winding.top_waste)

  from_cm(max(0, @winding.top_waste - @winding.fringe))
}

// How long each thread is cut, rounded up to a whole centimeter.
pub fn Tape.cut_length(self) -> Millimeters {
  spec ends = max(@winding.top_waste, @winding.fringe) + max(@winding.bottom_waste, @winding.fringe)
  spec exact = centimeters(ends + @length) + Millimeters(0.1) * @winding.take_up * @length
  claim result % 10 == 0 and result - 10 < exact <= result

  // The bottom tip is on the yarn, and the loom has its waste below the cloth.
  claim @mark() + @tip() <= result
  claim @mark() + @cloth().to <= result - centimeters(@winding.bottom_waste)

  woven = from_cm(@stretched(@length).ceil_div(from_cm(1)))
  @mark() + @fringe() + woven + from_cm(max(@winding.bottom_waste, @winding.fringe))
}
