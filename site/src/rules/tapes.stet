// Where the woven cloth's centimeters are on the yarn. Places on the yarn are in thousandths of a
// centimeter, from a mark at the top of the fringe.
import ./folds { layer_length }
import ./spans { Span }
import ./windings { Winding }

pub const per_cm = 1000
pub const per_mm = 100

// The woven cloth's length. The bound is far past any pattern's, and only rules out an overflow.
pub type Centimeters = Int where 0 <= it <= 4_000_000_000

pub data Tape { length: Centimeters, winding: Winding, is_folded: Bool = false }

// How much yarn this much cloth needs, exactly.
fn Tape.stretched(self, cm: Int) -> Int { 10 * cm * (100 + @winding.take_up) }

// Where a centimeter of the cloth would begin if nothing were rounded.
spec fn Tape.exact_place(self, cm: Int) -> Int {
  1000 * @winding.fringe + 1000 * cm + 10 * @winding.take_up * cm
}

// Where a centimeter of the cloth begins.
pub fn Tape.place(self, cm: Int) -> Int {
  require cm >= 0

  // It's the nearest millimeter to the exact place, and the later one of two that are as near.
  claim result % 100 == 0 and -50 < result - @exact_place(cm) <= 50

  (@stretched(cm) + per_mm / 2) / per_mm * per_mm + per_cm * @winding.fringe
}

// The yarn that's woven.
pub fn Tape.cloth(self) -> Span { Span { from: @place(0), to: @place(@length) } }

// The bottom fringe's tip.
pub fn Tape.tip(self) -> Int {
  claim result % 100 == 0 and -50 < result - (@exact_place(@length) + 1000 * @winding.fringe) <= 50

  @place(@length) + per_cm * @winding.fringe
}

// The yarn that's dyed as this stretch of the cloth is. At an end, that takes in the fringe.
pub fn Tape.range(self, along: Span) -> Span {
  // With no take-up and no fringe, the yarn's centimeters are the cloth's.
  claim if @winding.take_up == 0 and @winding.fringe == 0 {
    result.from == 1000 * along.from and result.to == 1000 * along.to
  }

  Span { from: @border(along.from), to: @border(along.to) }
}

fn Tape.border(self, cm: Int) -> Int {
  if cm == 0 { 0 } else if cm == @length { @tip() } else { @place(cm) }
}

// The centimeter of the cloth whose color the yarn has at this place.
pub fn Tape.cm_at(self, spot: Int) -> Int {
  require @length > 0
  claim 0 <= result < @length
  claim result == 0 or @place(result) <= spot
  claim result == @length - 1 or spot < @place(result + 1)

  // Each fringe carries on the color at its end.
  claim if spot < @cloth().from { result == 0 }
  claim if spot >= @cloth().to { result == @length - 1 }

  // A millimeter goes with the centimeter that's just above its middle.
  above_middle = (spot - @place(0)) / per_mm * per_mm + per_mm / 2 - 1
  (above_middle / @stretched(1)).clamp(0, @length - 1)
}

// A range is between the tips, and has just the yarn that's dyed as its own centimeters are.
pub proof fn ranges_follow_the_cloth(tape: Tape, along: Span, spot: Int) {
  require 0 <= along.from < along.to <= tape.length and 0 <= spot < tape.tip()
  claim 0 <= tape.range(along).from < tape.range(along).to <= tape.tip()
  claim tape.range(along).has(spot) == along.has(tape.cm_at(spot))
}

// Where a folded bundle turns back. It's the middle of the cloth, whatever waste each end has.
pub fn Tape.fold(self) -> Int {
  // It's rounded as any other place is.
  claim result % 100 == 0 and -100 < 2 * result - (@exact_place(0) + @exact_place(@length)) <= 100

  (@stretched(@length) / 2 + per_mm / 2) / per_mm * per_mm + per_cm * @winding.fringe
}

// A tie that begins or ends at this centimeter does so on the lower layer too. That's within 1.5 mm
// of the exact place of its reflection, and within half of one if the fold needed no rounding.
pub proof fn the_lower_layer_follows_the_cloth(tape: Tape, cm: Size) {
  require cm <= tape.length

  spec error = 2 * tape.fold() - tape.place(cm) - tape.exact_place(tape.length - cm)
  claim -150 < error < 150
  claim if (100 + tape.winding.take_up) * tape.length % 20 == 0 { -50 <= error <= 50 }

  // A tie at the mark wraps the bottom fringe's tip, to a millimeter, and has yarn under it there.
  claim -100 <= 2 * tape.fold() - tape.tip() <= 100
  claim 1000 * tape.mark() + 2 * tape.fold() <= 1000 * tape.cut_length()
}

// How far down from the mark the ties are measured.
pub fn Tape.reach(self) -> Int {
  if @is_folded { @fold() } else { @tip() }
}

// The range that the lists give for a tie. One that reaches the fold ends there.
pub fn Tape.tie_range(self, along: Span) -> Span {
  claim if not @is_folded { result == @range(along) }

  range = @range(along)
  if @is_folded { Span { ..range, to: min(range.to, @fold()) } } else { range }
}

// A tie's range is within reach, and has just the yarn there that's dyed as its centimeters are.
pub proof fn tie_ranges_follow_the_cloth(tape: Tape, along: Span, spot: Int) {
  require 0 <= along.from < along.to <= layer_length(tape.length, tape.is_folded)
  require 0 <= spot < tape.reach()
  claim 0 <= tape.tie_range(along).from < tape.tie_range(along).to <= tape.reach()
  claim tape.tie_range(along).has(spot) == along.has(tape.cm_at(spot))
}

// How many centimeters the mark is from the top cut end. The fringe is cut from the waste.
pub fn Tape.mark(self) -> Int {
  claim result + @winding.fringe == max(@winding.top_waste, @winding.fringe)

  // The mark is on the yarn, and the loom has its waste above the cloth.
  claim result >= 0 and 1000 * result + @cloth().from >= 1000 * @winding.top_waste

  max(0, @winding.top_waste - @winding.fringe)
}

// How many centimeters long each thread is cut.
pub fn Tape.cut_length(self) -> Int {
  spec ends = max(@winding.top_waste, @winding.fringe) + max(@winding.bottom_waste, @winding.fringe)
  claim 100 * (result - 1) < 100 * (ends + @length) + @winding.take_up * @length <= 100 * result

  // The bottom tip is on the yarn, and the loom has its waste below the cloth.
  claim 1000 * @mark() + @tip() <= 1000 * result
  claim 1000 * @mark() + @cloth().to <= 1000 * (result - @winding.bottom_waste)

  top = @mark() + @winding.fringe
  top + @stretched(@length).ceil_div(per_cm) + max(@winding.bottom_waste, @winding.fringe)
}

// A place as the sheet has it, with no trailing zeros, such as 20.4 or 48.
pub fn in_cm(place: Int) -> Text {
  var decimals = (place % per_cm).zero_pad(3)
  while decimals.ends_with("0") { decimals.truncate(decimals.size - 1) }
  if decimals.is_empty() { "{place / per_cm}" } else { "{place / per_cm}.{decimals}" }
}
