// Designs to start from. They're in the spirit of some ikat traditions, and aren't copies of
// cloths.
import ./designs { Design }
import ./dyes { Color }
import ./motifs { Motif }
import ./patterns { Pattern }
import ./stripes { Colors, Stripe, ThreadsPerCell }
import ./windings { Winding }

pub table Preset | label: Str {
  bukhara        | "Bukhara garden"
  silk           | "Margilan silk"
  sumba          | "Sumba horns"
  kasuri         | "Indigo kasuri"
  shawl          | "Paisley shawl"
  scarf          | "A first scarf"
}

pub fn Preset.design(self) -> Design {
  match self {
    :bukhara => bukhara()
    :silk => silk()
    :sumba => sumba()
    :kasuri => kasuri()
    :shawl => shawl()
    :scarf => scarf()
  }
}

fn bukhara() -> Design {
  pattern = centered(108, [
    stripe(:beads, 5, (:plum, :gold, :red, :undyed)),
    stripe(:pomegranate, 7, (:undyed, :plum, :red, :green), is_dropped: true),
    band(:gold, 2),
    band(:plum, 2),
    stripe(:cloud, 9, (:red, :undyed, :blue, :gold), is_dropped: true),
  ])
  Design { pattern, baths: [:weld, :madder, :indigo] }
}

fn silk() -> Design {
  pattern = centered(108, [
    stripe(:cloud, 8, (:pink, :undyed, :green, :gold)),
    stripe(:cloud, 8, (:violet, :undyed, :pink, :gold), is_dropped: true),
  ])
  Design { pattern, baths: [:weld, :cochineal, :indigo], slip: 24 }
}

fn sumba() -> Design {
  pattern = centered(156, [
    stripe(:chevrons, 4, (:charcoal, :tan, :rust, :undyed)),
    band(:tan, 3),
    stripe(:diamond, 7, (:rust, :charcoal, :undyed, :tan)),
    band(:tan, 3),
    stripe(:horns, 12, (:charcoal, :undyed, :red, :blue)),
  ])
  Design {
    pattern: Pattern { ..pattern, mirrors_ends: true },
    baths: [:indigo, :walnut, :madder],
    sett: 8,
    slip: 10,
  }
}

fn kasuri() -> Design {
  pattern = centered(108, [
    stripe(:well, 8, (:navy, :undyed, :navy, :blue)),
    stripe(:arrows, 6, (:blue, :undyed, :navy, :navy)),
    stripe(:well, 8, (:navy, :undyed, :navy, :blue)),
  ])
  Design { pattern, baths: [:indigo, :indigo], sett: 8, slip: 9 }
}

fn shawl() -> Design {
  pattern = centered(120, [
    band(:orange, 4),
    stripe(:paisley, 10, (:forest, :gold, :orange, :undyed)),
    band(:orange, 4),
    stripe(:diamond, 10, (:undyed, :forest, :green, :orange)),
  ])
  Design { pattern, baths: [:madder, :weld, :indigo, :indigo] }
}

fn scarf() -> Design {
  diamonds = Stripe { ..stripe(:diamond, 8, (:blue, :blue, :undyed, :undyed)), cm_per_cell: 2 }
  pattern = centered(140, [band(:blue, 4), diamonds])
  winding = Winding { take_up: 10, fringe: 12, top_waste: 15, bottom_waste: 35, grist: 400 }
  Design { pattern, baths: [:indigo], sett: 6, winding }
}

// The last stripe goes down the middle of the cloth, with the others mirrored around it.
fn centered(length: patterns.Length, take stripes: List<Stripe>) -> Pattern {
  for at in 0..stripes.size { stripes[at].id = at }
  Pattern { stripes, length, across: :centered }
}

fn stripe(
  motif: Motif,
  threads_per_cell: ThreadsPerCell,
  colors: (Color, Color, Color, Color),
  is_dropped: Bool = false,
) -> Stripe {
  (ground, outline, fill, accent) = colors
  Stripe {
    id: 0,
    motif,
    colors: Colors { ground, outline, fill, accent },
    threads_per_cell,
    is_dropped,
  }
}

fn band(color: Color, threads_per_cell: ThreadsPerCell) -> Stripe {
  stripe(:plain, threads_per_cell, (color, :undyed, color, :undyed))
}
