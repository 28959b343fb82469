import ./tiles

test "every motif is a grid with some ground" {
  for motif in Motif.all { expect motif.tile().has(:ground) }
}

test "a tile is read by column and then row" {
  beads = Motif.beads.tile()
  expect (beads.width(), beads.height()) == (7, 8)
  expect beads.part_at(3, 1) == :outline
  expect beads.part_at(3, 3) == :fill
  expect beads.part_at(3, 7) == :accent
  expect not Motif.plain.tile().has(:outline)
}

test "every cell of every motif is one of the four parts" {
  for motif in Motif.all {
    for row in motif.tile().rows {
      expect row.bytes.all(symbol => tiles.Part.all.any(part => part.symbol == symbol))
    }
  }
}
