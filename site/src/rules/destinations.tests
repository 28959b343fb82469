import ./samples { beads, red_band }

test "a drawing follows its stripe, unless that has changed or gone" {
  flipped = Stripe { ..beads(), is_flipped: true }
  expect destination_for(beads(), [red_band(), beads()], 0)
    == Destination { at: 1, fate: :as_it_was }
  expect destination_for(beads(), [red_band(), flipped], 0) == Destination { at: 1, fate: :changed }
  expect destination_for(beads(), [red_band()], 0) == Destination { at: 0, fate: :removed }
}
