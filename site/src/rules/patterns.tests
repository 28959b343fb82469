import ./samples { beads, red_band }

test "stripes are laid from left to right, and mirrored around or after the last" {
  (band, chain) = (red_band().threads(48), beads().threads(48))
  pattern = Pattern { stripes: [red_band(), beads()], length: 48 }
  expect pattern.warp() == band + chain
  expect Pattern { ..pattern, across: :centered }.warp() == band + chain + band
  expect Pattern { ..pattern, across: :beyond }.warp() == band + chain + chain + band
}

test "mirroring the ends keeps the top half, whether the length is odd or even" {
  pattern = Pattern { stripes: [Stripe { ..beads(), is_flipped: true }], length: each(48, 49) }
  plain = pattern.warp()[3]
  mirrored = Pattern { ..pattern, mirrors_ends: true }.warp()[3]
  expect plain != plain.reversed() and mirrored == mirrored.reversed()
  expect mirrored[..24] == plain[..24]
}
