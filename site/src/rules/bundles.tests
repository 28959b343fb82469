expect bundle_up([]) == []
expect [0, 25, 26, 51, 52].map(index => bundle_name(index)) == ["A", "Z", "AA", "AZ", "BA"]

test "distant threads share a bundle, and one centimeter is enough to part them" {
  expect bundle_up([[:red, :blue], [:red, :navy], [:red, :blue]]) == [
    Bundle { colors: [:red, :blue], threads: [0, 2] },
    Bundle { colors: [:red, :navy], threads: [1] },
  ]
}

// Eight stripes of forty columns make at most 320 bundles.
test "no two bundles have the same name" {
  expect Set.of(List.filled_by(320, index => bundle_name(index))).size == 320
}
