// Reads the sheet's ranges as someone would with a tape measure, for the tests that dye or weigh
// the yarn by them.
import ../rules/lengths { Millimeters, Range, in_cm }
import ../rules/tapes { Tape }

fn read_cm(number: Str) -> Millimeters {
  (whole, decimals) = number.cut('.')
  expect decimals != "" and not (decimals else "").ends_with("0")
  thousandths = "{whole}{(decimals else "").pad_end(3, '0')}".to_int() else panic("not a number")
  Millimeters(0.01) * thousandths
}

pub fn ranges_in(list: Str) -> List<Range> {
  var found = List<Range>()
  for range in list.split_text(", ") {
    (from, some(to)) = range.cut_text("–") else continue
    found.push(Range { from: read_cm(from), to: read_cm(to) })
  }

  found
}

// The tests take the yarn in bits. A bit is a millimeter, or a twentieth of one where there's a
// fold.
pub fn bits_in(length: Millimeters, tape: Tape) -> Int {
  (length * (if tape.is_folded { 20 } else { 1 })).to_int(:down)
}

// The bits that a wrapping covers. With a fold, they're on both layers.
pub fn under(range: Range, tape: Tape) -> List<Int> {
  fold = read_cm(in_cm(tape.fold()))
  expect [range.from, range.to].all(end => end % 1 == 0 or (tape.is_folded and end == fold))
  (first, both_layers) = (bits_in(range.from, tape), bits_in(2 * fold, tape))
  upper = List.filled_by(bits_in(range.length(), tape), at => first + at)
  if not tape.is_folded { return upper }
  expect range.to <= fold
  upper + upper.map(at => both_layers - 1 - at)
}
