// Where the woven cloth's centimeters are on the yarn. Places on the yarn are in thousandths of a
// centimeter, from a mark at the top of the fringe.
import ./folds { layer_length, tied_with }
import ./spans { Span }
import ./windings { Winding }

pub const per_cm = 1000
pub const per_mm = 100

// The woven cloth's length. The bound is far past any pattern's, and only rules out an overflow.
pub type Centimeters = Int where 0 <= it <= 4_000_000_000

pub data Tape { length: Centimeters, winding: Winding, is_folded: Bool = false }

// How much yarn this much cloth needs, exactly.
fn Tape.stretched(self, cm: Int) -> Int { 10 * cm * (100 + @winding.take_up) }

// Where a centimeter of the cloth would begin if nothing were rounded.
spec fn Tape.exact_place(self, cm: Int) -> Int {
  1000 * @winding.fringe + 1000 * cm + 10 * @winding.take_up * cm
}

// Where a centimeter of the cloth begins.
pub fn Tape.place(self, cm: Int) -> Int {
  require cm >= 0

  // It's the nearest millimeter to the exact place, and the later one of two that are as near.
  claim result % 100 == 0 and -50 < result - @exact_place(cm) <= 50

  (@stretched(cm) + per_mm / 2) / per_mm * per_mm + per_cm * @winding.fringe
}

// The yarn that's woven.
pub fn Tape.cloth(self) -> Span { Span { from: @place(0), to: @place(@length) } }

// The bottom fringe's tip.
pub fn Tape.tip(self) -> Int {
  claim result % 100 == 0 and -50 < result - (@exact_place(@length) + 1000 * @winding.fringe) <= 50

  @place(@length) + per_cm * @winding.fringe
}

// The yarn that's dyed as this stretch of the cloth is. At an end, that takes in the fringe.
pub fn Tape.range(self, along: Span) -> Span {
  // With no take-up and no fringe, the yarn's centimeters are the cloth's.
  claim if @winding.take_up == 0 and @winding.fringe == 0 {
    result.from == 1000 * along.from and result.to == 1000 * along.to
  }

  Span { from: @border(along.from), to: @border(along.to) }
}

fn Tape.border(self, cm: Int) -> Int {
  if cm == 0 { 0 } else if cm == @length { @tip() } else { @place(cm) }
}

// The centimeter of the cloth whose color the yarn has at this place.
pub fn Tape.cm_at(self, spot: Int) -> Int {
  require @length > 0
  claim 0 <= result < @length
  claim result == 0 or @place(result) <= spot
  claim result == @length - 1 or spot < @place(result + 1)

  // Each fringe carries on the color at its end.
  claim if spot < @cloth().from { result == 0 }
  claim if spot >= @cloth().to { result == @length - 1 }

  // A millimeter goes with the centimeter that's just above its middle.
  above_middle = (spot - @place(0)) / per_mm * per_mm + per_mm / 2 - 1
  (above_middle / @stretched(1)).clamp(0, @length - 1)
}

// A range is between the tips, and has just the yarn that's dyed as its own centimeters are.
pub proof fn ranges_follow_the_cloth(tape: Tape, along: Span, spot: Int) {
  require 0 <= along.from < along.to <= tape.length and 0 <= spot < tape.tip()
  claim 0 <= tape.range(along).from < tape.range(along).to <= tape.tip()
  claim tape.range(along).has(spot) == along.has(tape.cm_at(spot))
}

// Where a folded bundle turns back. It's the middle of the cloth, whatever waste each end has. It
// isn't rounded, since that would move the whole lower layer by twice as much.
pub fn Tape.fold(self) -> Int {
  claim 2 * result == @exact_place(0) + @exact_place(@length)

  @stretched(@length) / 2 + per_cm * @winding.fringe
}

// A tie that begins or ends at this centimeter does so on the lower layer too, and that's within
// half a millimeter of the exact place of its reflection.
pub proof fn the_lower_layer_follows_the_cloth(tape: Tape, cm: Size) {
  require cm <= tape.length
  claim -50 <= 2 * tape.fold() - tape.place(cm) - tape.exact_place(tape.length - cm) <= 50

  // A tie at the mark wraps the bottom fringe's very tip, and has yarn under it there.
  claim 2 * tape.fold() == tape.exact_place(tape.length) + 1000 * tape.winding.fringe
  claim 1000 * tape.mark() + 2 * tape.fold() <= 1000 * tape.cut_length()
}

// How far down from the mark the ties are measured.
pub fn Tape.reach(self) -> Int {
  if @is_folded { @fold() } else { @tip() }
}

// The range that the lists give for a tie. One that reaches the fold ends exactly there, whichever
// way its last centimeter would have been rounded.
pub fn Tape.tie_range(self, along: Span) -> Span {
  claim result.from == @range(along).from
  claim result.to == if @is_folded and 2 * along.to >= @length { @fold() } else { @range(along).to }

  range = @range(along)
  reaches_fold = @is_folded and along.to >= layer_length(@length, @is_folded)
  if reaches_fold { Span { ..range, to: @fold() } } else { range }
}

// The centimeter of the top layer whose ties a spot has. Rounding can leave a sliver of the next
// one above the fold, and that's wrapped with the last.
pub spec fn Tape.cm_tied_at(self, spot: Int) -> Int { tied_with(@cm_at(spot), @length, @is_folded) }

// A tie's range is within reach, and has just the yarn there that's dyed as its centimeters are.
pub proof fn tie_ranges_follow_the_cloth(tape: Tape, along: Span, spot: Int) {
  require 0 <= along.from < along.to <= layer_length(tape.length, tape.is_folded)
  require 0 <= spot < tape.reach()
  claim 0 <= tape.tie_range(along).from < tape.tie_range(along).to <= tape.reach()
  claim tape.tie_range(along).has(spot) == along.has(tape.cm_tied_at(spot))
}

// No color strays by more than half a millimeter, on either layer. Yarn that's further than that
// inside a centimeter's exact bounds, or in its fringe, is under just that centimeter's ties.
pub proof fn no_color_strays(tape: Tape, along: Span, cm: Size, spot: Size) {
  require 0 <= along.from < along.to <= layer_length(tape.length, tape.is_folded)
  require cm < tape.length and spot < (if tape.is_folded { 2 * tape.fold() } else { tape.tip() })
  require cm == 0 or tape.exact_place(cm) + 50 <= spot
  require cm == tape.length - 1 or spot < tape.exact_place(cm + 1) - 50

  spec on_top = if spot < tape.reach() { spot } else { 2 * tape.fold() - 1 - spot }
  claim tape.tie_range(along).has(on_top) == along.has(tied_with(cm, tape.length, tape.is_folded))

  // The spot is in the range of a tie on its own centimeter alone.
  top = tied_with(cm, tape.length, tape.is_folded)
  own = Span { from: top, to: top + 1 }
  prove tape.tie_range(own).has(on_top)
  tie_ranges_follow_the_cloth(tape, own, on_top)
  tie_ranges_follow_the_cloth(tape, along, on_top)
}

// How many centimeters the mark is from the top cut end. The fringe is cut from the waste.
pub fn Tape.mark(self) -> Int {
  claim result + @winding.fringe == max(@winding.top_waste, @winding.fringe)

  // The mark is on the yarn, and the loom has its waste above the cloth.
  claim result >= 0 and 1000 * result + @cloth().from >= 1000 * @winding.top_waste

  max(0, @winding.top_waste - @winding.fringe)
}

// How many centimeters long each thread is cut.
pub fn Tape.cut_length(self) -> Int {
  spec ends = max(@winding.top_waste, @winding.fringe) + max(@winding.bottom_waste, @winding.fringe)
  claim 100 * (result - 1) < 100 * (ends + @length) + @winding.take_up * @length <= 100 * result

  // The bottom tip is on the yarn, and the loom has its waste below the cloth.
  claim 1000 * @mark() + @tip() <= 1000 * result
  claim 1000 * @mark() + @cloth().to <= 1000 * (result - @winding.bottom_waste)

  top = @mark() + @winding.fringe
  top + @stretched(@length).ceil_div(per_cm) + max(@winding.bottom_waste, @winding.fringe)
}

// A place as the sheet has it, with no trailing zeros, such as 48, 20.4 or 132.645.
pub fn in_cm(place: Int) -> Text {
  var decimals = (place % per_cm).zero_pad(3)
  while decimals.ends_with("0") { decimals.truncate(decimals.size - 1) }
  if decimals.is_empty() { "{place / per_cm}" } else { "{place / per_cm}.{decimals}" }
}
