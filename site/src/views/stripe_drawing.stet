// Has the weaver draw a motif for the stripe that's being edited, and then puts it there.
import widgets/dialog
import ../rules/destinations { Destination, destination_for }
import ../rules/tiles { Tile }
import ../stripe_editing
import ../studio
import ./motif_dialog { MotifDialog }

pub view StripeDrawing(on.close) {
  // The stripe that the weaver chose or last agreed to, as it was then.
  var agreed = stripe_editing.stripe

  live destination = destination_for(@agreed, studio.pattern.stripes, stripe_editing.index)
  live on_offer = studio.pattern.stripes[@destination.at]

  action use_drawing(tile: Tile) {
    skip if running

    // The design can change again while the question is open.
    while @destination.fate != :as_it_was {
      offered = @on_offer
      if not await may_use(@destination) { return }
      @agreed = offered
    }

    stripe_editing.choose(@on_offer.id)
    stripe_editing.change(it => it.drawing = tile)
    await on.close()
  }

  <MotifDialog
    start={stripe_editing.stripe.tile()}
    colors={@on_offer.colors}
    on.keep={use_drawing(value)}
    on.close={on.close()}
  />
}

fn may_use(destination: Destination) -> Bool {
  fate = if destination.fate == :removed { "removed" } else { "changed or replaced" }
  await dialog.confirm(
    "Put this drawing on another stripe?",
    detail: "The one that you drew it for has been {fate}.",
    accept: "Put it on stripe {destination.at + 1}",
    decline: "Keep drawing",
  )
}
