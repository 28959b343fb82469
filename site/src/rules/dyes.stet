// The dyes, the colors that they make on top of each other, and which of those some baths can make.
import json { Json }

pub data Rgb { red: u8, green: u8, blue: u8 }

pub table Dye | label: Str  | color: Color {
  weld        | "Weld"      | :gold
  madder      | "Madder"    | :red
  cochineal   | "Cochineal" | :pink
  indigo      | "Indigo"    | :blue
  walnut      | "Walnut"    | :tan
}

pub Dye is Json

// A recipe lists the dips that make a color, in any order. Every part of a recipe is the recipe of
// another color, so yarn that's half dyed always has a color of its own here.
pub table Color | label: Str | hex: u32 | recipe: [Dye] {
  undyed        | "Undyed"   | 0xf4ecd8 | []
  gold          | "Gold"     | 0xe8b53a | [:weld]
  orange        | "Orange"   | 0xd9682a | [:weld, :madder]
  red           | "Red"      | 0xbb3436 | [:madder]
  crimson       | "Crimson"  | 0x821a28 | [:madder, :madder]
  pink          | "Pink"     | 0xdb5a8a | [:cochineal]
  violet        | "Violet"   | 0x5f4296 | [:cochineal, :indigo]
  plum          | "Plum"     | 0x4c2347 | [:madder, :indigo]
  blue          | "Blue"     | 0x3b6ea5 | [:indigo]
  navy          | "Navy"     | 0x192c54 | [:indigo, :indigo]
  green         | "Green"    | 0x3b7f5c | [:weld, :indigo]
  forest        | "Forest"   | 0x1a463f | [:weld, :indigo, :indigo]
  tan           | "Tan"      | 0xb78d5c | [:walnut]
  rust          | "Rust"     | 0x8e4024 | [:madder, :walnut]
  umber         | "Umber"    | 0x38261f | [:weld, :madder, :indigo]
  charcoal      | "Charcoal" | 0x262d35 | [:indigo, :walnut]
}

pub Color is Json

pub fn Color.rgb(self) -> Rgb {
  Rgb { red: u8.wrap(@hex >> 16), green: u8.wrap(@hex >> 8), blue: u8.wrap(@hex) }
}

pub fn Color.css(self) -> Text { "#{@hex.hex(6)}" }

pub fn Color.recipe_text(self) -> Text {
  if @recipe.is_empty() { "no dye" } else { @recipe.map(dye => dye.name).join(" + ") }
}

pub fn count_of(dye: Dye, dips: [Dye]) -> Int { dips.count(dip => dip == dye) }

// Whether these dips give exactly this color, with none missing and none to spare.
pub fn Color.is_made_by(self, dips: [Dye]) -> Bool {
  claim result == every dye: Dye { count_of(dye, dips) == count_of(dye, @recipe) }

  Dye.all.all(dye => count_of(dye, dips) == count_of(dye, @recipe))
}

pub fn color_after(dips: [Dye]) -> Color? { Color.all.first_where(color => color.is_made_by(dips)) }

// The same dips never make two different colors.
pub proof fn recipes_differ(one: Color, other: Color) {
  require every dye: Dye { count_of(dye, one.recipe) == count_of(dye, other.recipe) }
  claim one == other
}

pub fn can_make(baths: [Dye], color: Color) -> Bool {
  claim result == every dye: Dye { count_of(dye, color.recipe) <= count_of(dye, baths) }

  Dye.all.all(dye => count_of(dye, color.recipe) <= count_of(dye, baths))
}

// The baths that would have to be added to make this color.
pub fn missing_baths(baths: [Dye], color: Color) -> List<Dye> {
  Dye.all.flat_map(
    dye => List.filled(max(0, count_of(dye, color.recipe) - count_of(dye, baths)), dye)
  )
}

// How many baths it takes to make all of these colors.
pub fn baths_needed(colors: [Color]) -> Int {
  Dye.all.sum(dye => colors.map(color => count_of(dye, color.recipe)).max() else 0)
}
