import icons { Icon }
import extra/sortable { Sortable }
import ../rules/stripes { Stripe }
import ../stripe_editing
import ../studio
import ./stripe_editor { StripeEditor }
import ./thumbnails { Thumbnail }

pub view StripesPanel() {
  <section>
    <header>
      <h3>"Stripes, from the left edge"</h3>
      <button class="small" disabled={not stripe_editing.can_add} on.click={stripe_editing.add()}>
        <Icon name={icons.plus}/>"Add stripe"
      </button>
    </header>
    <Sortable
      class="rows"
      label="Stripes"
      items={studio.pattern.stripes}
      id={stripe => stripe.id}
      name={stripe => stripe.label()}
      on.move={stripe_editing.reorder(value)}
    >
      view row(stripe) { <StripeRow stripe={stripe}/> }
    </Sortable>
  </section>
  <StripeEditor/>
}

view StripeRow(stripe: Stripe) {
  live tile = stripe.tile()

  at = studio.pattern.stripes.find_where(other => other.id == stripe.id) else return

  <button
    class="plain row-name"
    aria-label="Stripe {at + 1}: {stripe.label()}"
    aria-pressed={at == stripe_editing.index}
    on.click={stripe_editing.choose(stripe.id)}
  >
    <Thumbnail tile={@tile} colors={stripe.colors}/>
    "{stripe.label()} "
    <small>"{@tile.width() * stripe.threads_per_cell} threads"</small>
  </button>
  <button
    class="ghost icon small"
    aria-label="Remove stripe {at + 1}"
    disabled={not stripe_editing.can_remove}
    on.click={stripe_editing.remove(stripe.id)}
  >
    <Icon name={icons.x}/>
  </button>
}
