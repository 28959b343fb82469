// How many millimeters down a thread it turns from pale to dark.
fn edge_of(picture: Picture, thread: Int) -> Int? {
  for row in 0..picture.height {
    if picture.pixels[(row * picture.width + thread) * 4] < 128 { return row * mm_per_row }
  }

  none
}

test "each thread shows its own bundle, moved by its own slip" {
  dyed: List<List<Color>> = [[:undyed, :undyed, :navy, :navy], [:undyed, :undyed, :undyed, :navy]]
  picture = yarn_picture(dyed, [0, 1, 0, 0], [0, 0, 6, -4])
  expect (picture.width, picture.height) == (4, 20)
  expect [0, 1, 2, 3].filter_map(thread => edge_of(picture, thread)) == [20, 30, 26, 16]
}

test "colors blend only close to where they meet" {
  shades = shades_along([:undyed, :navy])
  expect shades[6] == Color.undyed.rgb() and shades[13] == Color.navy.rgb()
  for mm in 7..=13 { expect shades[mm].red < shades[mm - 1].red }
}
