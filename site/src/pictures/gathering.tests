import ../rules/worksheets { handfuls }

// Each strand's first thread, and its left edge in thousandths.
fn edges(spread: F64) -> List<(Int, F64)> {
  strands(handfuls([0, 1, 1, 0]), spread)
    .map(it => (it.handful.threads.from, (it.left * 1000.0).round()))
}

expect edges(1.0) == [(0, 0.0), (3, 750.0), (1, 250.0)]
expect edges(0.0) == [(0, 75.0), (3, 250.0), (1, 575.0)]
