import icons { Icon }
import ../rules/dyes { Color, Dye, baths_needed, missing_baths }
import ../rules/routes { max_baths, outcome }
import ../studio
import ./swatches { Swatch }

// Names the planned colors that the baths can't make, and offers the baths that would.
pub view Flags() {
  live wanted = Dye.all.filter(
    dye => studio.plan.flagged.any(color => missing_baths(studio.baths, color).has(dye))
  )

  live needed = baths_needed(
    Color.all.filter(color => studio.plan.bundles.any(bundle => bundle.colors.has(color)))
  )

  if studio.plan.flagged.is_empty() { return }
  <div class="flags" role="alert">
    <strong>
      <Icon name={icons.flag}/>
      "These baths can't make {studio.plan.flagged.size.with_noun("color", "colors")}."
    </strong>
    <ul>
      for color in studio.plan.flagged { <Flag color={color}/> }
    </ul>
    <div class="chips">
      if studio.has_room_for_bath {
        for dye in @wanted {
          <button class="small" on.click={studio.add_bath(dye)}>"Add a bath of {dye.name}"</button>
        }
      } else if @needed > max_baths {
        "This cloth needs {@needed} baths and there's room for {max_baths}, so change a color."
      } else {
        "Remove a bath to make room for {@wanted.map(dye => dye.name).join(" or ")}."
      }
    </div>
  </div>
}

view Flag(color: Color) {
  actual = outcome(studio.baths, color)

  <li><Swatch color={color}/>"{color.label} comes out {actual.name}"<Swatch color={actual}/></li>
}
