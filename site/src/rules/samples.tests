// Small patterns that can be worked out by hand. The beads' tile is:
//
//     .......
//     ...#...
//     ..###..
//     .##o##.
//     ..###..
//     ...#...
//     .......
//     ...*...
import ./stripes { Colors, Stripe }

pub const sample_colors = Colors { ground: :blue, outline: :undyed, fill: :gold, accent: :green }

pub fn beads() -> Stripe {
  Stripe { id: 1, motif: :beads, colors: sample_colors, threads_per_cell: 1 }
}

pub fn red_band() -> Stripe {
  Stripe {
    id: 2,
    motif: :plain,
    colors: Colors { ..sample_colors, ground: :red },
    threads_per_cell: 1,
  }
}
