import ./dyes { Color }
import ./samples { beads, red_band }
import ./tiles

test "stripes are laid from left to right, and mirrored around or after the last" {
  (band, chain) = (red_band().threads(48), beads().threads(48))
  pattern = Pattern { stripes: [red_band(), beads()], length: 48 }
  expect pattern.warp() == band + chain
  expect Pattern { ..pattern, across: :centered }.warp() == band + chain + band
  expect Pattern { ..pattern, across: :beyond }.warp() == band + chain + chain + band
}

test "mirroring the ends keeps the top half, whether the length is odd or even" {
  pattern = Pattern { stripes: [Stripe { ..beads(), is_flipped: true }], length: each(48, 49) }
  plain = pattern.warp()[3]
  mirrored = Pattern { ..pattern, mirrors_ends: true }.warp()[3]
  expect plain != plain.reversed() and mirrored == mirrored.reversed()
  expect mirrored[..24] == plain[..24]
}

test "a lopsided motif faces the way it was drawn, and its mirror image faces back" {
  hook = Stripe { ..beads(), drawing: tiles.Tile(["#o*."]) }
  pattern = Pattern { stripes: [hook] }
  expect top_row(pattern) == [:undyed, :gold, :green, :blue]
  expect top_row(Pattern { ..pattern, across: :centered }) == [:undyed, :gold, :gold, :undyed]
  expect top_row(Pattern { ..pattern, across: :beyond })
    == [:undyed, :gold, :green, :blue, :blue, :green, :gold, :undyed]
}

fn top_row(pattern: Pattern) -> List<Color> { pattern.warp().map(thread => thread[0]) }
