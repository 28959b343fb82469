// Reads the sheet's ranges as someone would with a tape measure, for the tests that dye or weigh
// the yarn by them.
import ../rules/spans { Span }
import ../rules/tapes { Tape, in_cm }

fn thousandths(number: Str) -> Int {
  (whole, decimals) = number.cut('.')
  expect decimals != "" and not (decimals else "").ends_with("0")
  "{whole}{(decimals else "").pad_end(3, '0')}".to_int() else panic("not a number")
}

pub fn ranges_in(places: Str) -> List<Span> {
  var found = List<Span>()
  for place in places.split_text(", ") {
    (from, some(to)) = place.cut_text("–") else continue
    found.push(Span { from: thousandths(from), to: thousandths(to) })
  }

  found
}

// The tests take the yarn in bits of this length. A bit is a millimeter, or a twentieth of one
// where there's a fold.
pub fn bit_of(tape: Tape) -> Int {
  if tape.is_folded { 5 } else { 100 }
}

// The bits that a wrapping covers. With a fold, they're on both layers.
pub fn under(range: Span, tape: Tape) -> List<Int> {
  (bit, fold) = (bit_of(tape), thousandths(in_cm(tape.fold())))
  expect [range.from, range.to].all(end => end % 100 == 0 or (tape.is_folded and end == fold))
  upper = List.filled_by(range.size() / bit, at => range.from / bit + at)
  if not tape.is_folded { return upper }
  expect range.to <= fold
  upper + upper.map(at => 2 * fold / bit - 1 - at)
}
