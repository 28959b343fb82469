// Where the woven cloth's centimeters are on the yarn. Places on the yarn are in millimeters, from
// a mark at the top of the fringe.
import ./folds { layer_length }
import ./spans { Span }
import ./windings { Winding }

// The woven cloth's length. The bound is far past any pattern's, and only rules out an overflow.
pub type Centimeters = Int where 0 <= it <= 4_000_000_000

pub data Tape { length: Centimeters, winding: Winding, is_folded: Bool = false }

// How much yarn this much cloth needs, exactly, in tenths of a millimeter.
fn Tape.stretched(self, cm: Int) -> Int { cm * (100 + @winding.take_up) }

// Where a centimeter of the cloth begins.
pub fn Tape.place(self, cm: Int) -> Int {
  require cm >= 0

  // It's the nearest millimeter to the exact place, and the later one of two that are as near.
  claim -5 < 10 * result - (100 * @winding.fringe + 100 * cm + @winding.take_up * cm) <= 5

  (@stretched(cm) + 5) / 10 + 10 * @winding.fringe
}

// The yarn that's woven.
pub fn Tape.cloth(self) -> Span { Span { from: @place(0), to: @place(@length) } }

// The bottom fringe's tip.
pub fn Tape.tip(self) -> Int {
  claim -5 < 10 * result - (200 * @winding.fringe + 100 * @length + @winding.take_up * @length) <= 5

  @place(@length) + 10 * @winding.fringe
}

// The yarn that's dyed as this stretch of the cloth is. At an end, that takes in the fringe.
pub fn Tape.range(self, along: Span) -> Span {
  // With no take-up and no fringe, the yarn's centimeters are the cloth's.
  claim if @winding.take_up == 0 and @winding.fringe == 0 {
    result.from == 10 * along.from and result.to == 10 * along.to
  }

  Span { from: @border(along.from), to: @border(along.to) }
}

fn Tape.border(self, cm: Int) -> Int {
  if cm == 0 { 0 } else if cm == @length { @tip() } else { @place(cm) }
}

// The centimeter of the cloth whose color this millimeter of the yarn has.
pub fn Tape.cm_at(self, mm: Int) -> Int {
  require @length > 0
  claim 0 <= result < @length
  claim result == 0 or @place(result) <= mm
  claim result == @length - 1 or mm < @place(result + 1)

  // Each fringe carries on the color at its end.
  claim if mm < @cloth().from { result == 0 }
  claim if mm >= @cloth().to { result == @length - 1 }

  tenths = 10 * (mm - @place(0)) + 4
  (tenths / @stretched(1)).clamp(0, @length - 1)
}

// A range is between the tips, and has just the yarn that's dyed as its own centimeters are.
pub proof fn ranges_follow_the_cloth(tape: Tape, along: Span, mm: Int) {
  require 0 <= along.from < along.to <= tape.length and 0 <= mm < tape.tip()
  claim 0 <= tape.range(along).from < tape.range(along).to <= tape.tip()
  claim tape.range(along).has(mm) == along.has(tape.cm_at(mm))
}

// Where a folded bundle turns back. It's the middle of the cloth, whatever waste each end has.
pub fn Tape.fold(self) -> Int {
  // It's rounded as any other place is.
  claim -10
    < 20 * result - (200 * @winding.fringe + 100 * @length + @winding.take_up * @length)
    <= 10

  (@stretched(@length) + 10) / 20 + 10 * @winding.fringe
}

// A tie that begins or ends at this centimeter does so on the lower layer too. That's within 1.5 mm
// of the exact place of its reflection, and within half of one if the fold needed no rounding.
pub proof fn the_lower_layer_follows_the_cloth(tape: Tape, cm: Size) {
  require cm <= tape.length

  spec exact = 100 * tape.winding.fringe + (100 + tape.winding.take_up) * (tape.length - cm)
  spec error = 10 * (2 * tape.fold() - tape.place(cm)) - exact
  claim -15 < error < 15
  claim if (100 + tape.winding.take_up) * tape.length % 20 == 0 { -5 <= error <= 5 }

  // A tie at the mark wraps the bottom fringe's tip, to a millimeter, and has yarn under it there.
  claim -1 <= 2 * tape.fold() - tape.tip() <= 1
  claim 10 * tape.mark() + 2 * tape.fold() <= 10 * tape.cut_length()
}

// How far down from the mark the ties are measured.
pub fn Tape.reach(self) -> Int {
  if @is_folded { @fold() } else { @tip() }
}

// The range that the lists give for a tie. One that reaches the fold ends there.
pub fn Tape.tie_range(self, along: Span) -> Span {
  claim if not @is_folded { result == @range(along) }

  range = @range(along)
  if @is_folded { Span { ..range, to: min(range.to, @fold()) } } else { range }
}

// A tie's range is within reach, and has just the yarn there that's dyed as its centimeters are.
pub proof fn tie_ranges_follow_the_cloth(tape: Tape, along: Span, mm: Int) {
  require 0 <= along.from < along.to <= layer_length(tape.length, tape.is_folded)
  require 0 <= mm < tape.reach()
  claim 0 <= tape.tie_range(along).from < tape.tie_range(along).to <= tape.reach()
  claim tape.tie_range(along).has(mm) == along.has(tape.cm_at(mm))
}

// How many centimeters the mark is from the top cut end. The fringe is cut from the waste.
pub fn Tape.mark(self) -> Int {
  claim result + @winding.fringe == max(@winding.top_waste, @winding.fringe)

  // The mark is on the yarn, and the loom has its waste above the cloth.
  claim result >= 0 and 10 * result + @cloth().from >= 10 * @winding.top_waste

  max(0, @winding.top_waste - @winding.fringe)
}

// How many centimeters long each thread is cut.
pub fn Tape.cut_length(self) -> Int {
  spec ends = max(@winding.top_waste, @winding.fringe) + max(@winding.bottom_waste, @winding.fringe)
  claim 100 * (result - 1) < 100 * (ends + @length) + @winding.take_up * @length <= 100 * result

  // The bottom tip is on the yarn, and the loom has its waste below the cloth.
  claim 10 * @mark() + @tip() <= 10 * result
  claim 10 * @mark() + @cloth().to <= 10 * (result - @winding.bottom_waste)

  top = @mark() + @winding.fringe
  top + @stretched(@length).ceil_div(100) + max(@winding.bottom_waste, @winding.fringe)
}

// Millimeters as the sheet has them, such as 20.4 or 48.
pub fn in_cm(mm: Int) -> Text {
  if mm % 10 == 0 { "{mm / 10}" } else { "{mm / 10}.{mm % 10}" }
}
