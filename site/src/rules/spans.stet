// Stretches of a thread, or of a sequence of baths.

// It has `from`, and ends just before `to`.
pub data Span { from: Int, to: Int }

pub fn Span.has(self, at: Int) -> Bool { @from <= at < @to }

// The unbroken stretches in which `marks` is true, in order.
pub fn runs(marks: [Bool]) -> List<Span> {
  claim every span in result { 0 <= span.from < span.to <= marks.size }
  claim every at in 0..marks.size {
    marks[at] == any span in result { span.has(at) }
  }

  claim every later in 0..result.size {
    every earlier in 0..later { result[earlier].to < result[later].from }
  }

  var spans = List<Span>(), from = 0
  for at in 0..=marks.size {
    if at < marks.size and marks[at] { continue }
    if from < at { spans.push(Span { from, to: at }) }
    from = at + 1
  }

  spans
}
