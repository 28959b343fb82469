// Stretches of a thread, or of a sequence of baths.

// It has `from`, and ends just before `to`.
pub data Span { from: Int, to: Int }

pub fn Span.has(self, at: Int) -> Bool { @from <= at < @to }

pub fn Span.size(self) -> Int { @to - @from }

// The unbroken stretches in which `marks` is true, in order.
pub fn runs(marks: [Bool]) -> List<Span> {
  claim every span in result { 0 <= span.from < span.to <= marks.size }
  claim every at: Int {
    result.count(span => span.has(at)) == (if marks.get(at) == true { 1 } else { 0 })
  }

  claim every later in 0..result.size {
    every earlier in 0..later { result[earlier].to < result[later].from }
  }

  var spans = List<Span>(), from = 0
  for at in 0..=marks.size {
    // The run that began at `from` is still open, and those before it have been found.
    invariant every other in from..at { marks.get(other) == true }
    invariant every other: Int {
      spans.count(span => span.has(other))
        == (if other < from and marks.get(other) == true { 1 } else { 0 })
    }

    if at < marks.size and marks[at] { continue }
    if from < at { spans.push(Span { from, to: at }) }
    from = at + 1
  }

  spans
}

// Parts `0..count` into stretches of at most `most`, in order.
pub fn pieces(count: Size, most: Size) -> List<Span> {
  require most > 0
  claim every span in result { 0 <= span.from < span.to <= min(count, span.from + most) }
  claim every at in 0..count { result.count(span => span.has(at)) == 1 }

  var spans = List<Span>(), from = 0
  while from < count {
    // Everything before `from` is in a piece.
    invariant every at in 0..count { spans.count(span => span.has(at)) == Int(at < from) }

    to = min(count, from + most)
    spans.push(Span { from, to })
    from = to
  }

  spans
}
