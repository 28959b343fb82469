// The stripes and designs that tests share, large and small, and the texts of some old or damaged
// saves.
import json
import ./designs { Design }
import ./dyes { Color, Dye }
import ./patterns { Pattern }
import ./presets { Preset }
import ./stripes { Colors, Stripe, Thread }
import ./tiles { Tile }
import ./windings { Winding }

pub const sample_colors = Colors { ground: :blue, outline: :undyed, fill: :gold, accent: :green }

// It's small enough to work out by hand. Its tile is:
//
//     .......
//     ...#...
//     ..###..
//     .##o##.
//     ..###..
//     ...#...
//     .......
//     ...*...
pub fn beads() -> Stripe {
  Stripe { id: 1, motif: :beads, colors: sample_colors, threads_per_cell: 1 }
}

pub fn red_band() -> Stripe {
  Stripe {
    id: 2,
    motif: :plain,
    colors: Colors { ..sample_colors, ground: :red },
    threads_per_cell: 1,
  }
}

// A thread that goes down `top` and back again. If its length is odd, the last color isn't
// repeated.
pub fn mirrored(top: [Color], is_odd: Bool) -> Thread {
  top + top[..max(0, top.size - Int(is_odd))].reversed()
}

// The presets are all symmetric and have just the baths that they need, so this is unlike them. It
// has seven bundles, which are 47 cm long. Nothing needs its cochineal, and its green and gold are
// flagged.
pub fn lopsided() -> Design {
  hooks = Stripe {
    id: 3,
    motif: :plain,
    drawing: Tile(["#o.", "#..", "*..", "...", ".o."]),
    colors: Colors { ground: :red, outline: :navy, fill: :plum, accent: :undyed },
    threads_per_cell: 3,
    cm_per_cell: 3,
  }

  Design {
    pattern: Pattern { stripes: [red_band(), beads(), hooks], length: 47 },
    baths: [:indigo, :cochineal, :madder, :indigo],
    sett: 4,
  }
}

// The lopsided design as it's saved or linked, but with a drawing of these rows, sound or not.
pub fn text_with_drawing(rows: [Text]) -> Text {
  json.encode(lopsided()).replace(`["#o.","#..","*..","...",".o."]`, json.encode(rows))
}

// It has the most stripes, length and baths that a design can, and 104 bundles. Drawings of forty
// columns could make that 320.
pub fn wide_clouds() -> Design {
  first = Preset.bukhara.design()
  cloud = Stripe { ..first.pattern.stripes[4], threads_per_cell: 12 }
  clouds = List.filled_by(8, id => Stripe {
    ..cloud,
    id,
    colors: Colors { ..cloud.colors, ground: Color.all[id + 8] },
  })

  pattern = Pattern { stripes: clouds, length: 240, across: :beyond }
  Design { pattern, baths: Dye.all }
}

// The first design, with 15% take-up, 10 cm of fringe, and waste of 20 and 45 cm.
pub fn fringed_garden() -> Design {
  winding = Winding { take_up: 15, fringe: 10, top_waste: 20, bottom_waste: 45 }
  Design { ..Preset.bukhara.design(), winding }
}

pub fn folded_horns() -> Design { Design { ..Preset.sumba.design(), folds_bundles: true } }

// "Sumba horns", as it was saved and linked before bundles could be folded.
pub const old_horns = `{"pattern":{"stripes":[{"id":0,"motif":"chevrons","colors":{"ground":"charcoal","outline":"tan","fill":"rust","accent":"undyed"},"threads_per_cell":4,"cm_per_cell":1,"is_dropped":false,"is_flipped":false},{"id":1,"motif":"plain","colors":{"ground":"tan","outline":"undyed","fill":"tan","accent":"undyed"},"threads_per_cell":3,"cm_per_cell":1,"is_dropped":false,"is_flipped":false},{"id":2,"motif":"diamond","colors":{"ground":"rust","outline":"charcoal","fill":"undyed","accent":"tan"},"threads_per_cell":7,"cm_per_cell":1,"is_dropped":false,"is_flipped":false},{"id":3,"motif":"plain","colors":{"ground":"tan","outline":"undyed","fill":"tan","accent":"undyed"},"threads_per_cell":3,"cm_per_cell":1,"is_dropped":false,"is_flipped":false},{"id":4,"motif":"horns","colors":{"ground":"charcoal","outline":"undyed","fill":"red","accent":"blue"},"threads_per_cell":12,"cm_per_cell":1,"is_dropped":false,"is_flipped":false}],"length":156,"across":"centered","mirrors_ends":true},"baths":["indigo","walnut","madder"],"sett":8,"slip":10,"slip_seed":1,"winding":{"take_up":0,"fringe":0,"top_waste":0,"bottom_waste":0,"grist":700}}`

// "A first scarf", as it was saved and linked before a design had a winding.
pub const old_scarf = `{"pattern":{"stripes":[{"id":0,"motif":"plain","colors":{"ground":"blue","outline":"undyed","fill":"blue","accent":"undyed"},"threads_per_cell":4,"cm_per_cell":1,"is_dropped":false,"is_flipped":false},{"id":1,"motif":"diamond","colors":{"ground":"blue","outline":"blue","fill":"undyed","accent":"undyed"},"threads_per_cell":8,"cm_per_cell":2,"is_dropped":false,"is_flipped":false}],"length":140,"across":"centered","mirrors_ends":false},"baths":["indigo"],"sett":6,"slip":14,"slip_seed":1}`

// That scarf with one setting, sound or not, such as `"fringe":31`.
pub fn text_with_setting(setting: Str) -> Text {
  old_scarf.replace(`"sett":6`, `"sett":6,"winding":{` + setting + "}")
}
