expect color_after([]) == :undyed
expect color_after([:indigo, :weld]) == :green
expect color_after([:weld, :weld]) is none
expect Color.gold.rgb() == Rgb { red: 232, green: 181, blue: 58 }

test "a deep shade needs two baths of its dye" {
  expect not can_make([:indigo, :madder], :navy)
  expect can_make([:indigo, :madder, :indigo], :navy)
  expect missing_baths([:madder, :indigo], :forest) == [:weld, :indigo]
}

test "no two colors share a recipe" {
  for color in Color.all { expect color_after(color.recipe) == color }
}

test "a recipe with any dip left out is still a color" {
  for color in Color.all {
    for at in 0..color.recipe.size {
      expect color_after(color.recipe[..at] + color.recipe[at + 1..]) is not none
    }
  }
}

test "adding the missing baths makes the color" (baths: List<Dye>, color: Color) {
  missing = missing_baths(baths, color)
  expect missing.is_empty() == can_make(baths, color)
  expect can_make(baths + missing, color)
}

expect baths_needed([]) == 0
expect baths_needed([:blue, :forest, :green]) == 3
expect baths_needed(Color.all) == 7
