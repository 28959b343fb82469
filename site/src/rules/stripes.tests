import ./samples { beads }

// The first letter of each color on the thread through the middle of the beads, with y for gold.
fn middle_thread(stripe: Stripe, length: Size) -> Text {
  stripe.threads(length)[3]
    .map(color => if color == :gold { "y" } else { color.name.first_bytes(1) })
    .join("")
}

expect middle_thread(beads(), 16) == "buuyuubgbuuyuubg"
expect middle_thread(beads(), 6) == "ubgbuu"
expect middle_thread(Stripe { ..beads(), is_dropped: true }, 16) == "uubgbuuyuubgbuuy"
expect middle_thread(Stripe { ..beads(), is_flipped: true }, 16) == "gbuuyuubgbuuyuub"
expect middle_thread(Stripe { ..beads(), cm_per_cell: 2 }, 16) == "uuuubbggbbuuuuyy"

test "each column of a motif is as many threads wide as was asked" {
  narrow = beads().threads(16)
  wide = Stripe { ..beads(), threads_per_cell: 3 }.threads(16)
  expect wide.size == 21
  for at, thread in wide { expect thread == narrow[at / 3] }
}
