import icons { Icon }
import extra/sortable { Sortable }
import widgets/toasts
import ../rules/dyes { Color, Dye, can_make, count_of }
import ../rules/orders { easiest_order }
import ../rules/routes { max_baths }
import ../rules/steps
import ../studio
import ./swatches { Swatch }

// `dip` tells apart the baths that have the same dye.
data Bath { at: Int, dye: Dye, dip: Int }

pub view BathsPanel() {
  live baths = List.filled_by(studio.baths.size, at => {
    Bath { at, dye: studio.baths[at], dip: count_of(studio.baths[at], studio.baths[..at]) }
  })

  <section>
    <h3>"Baths, in order"</h3>
    if @baths.is_empty() {
      <p class="muted">"With no baths, the yarn stays undyed. Add one below."</p>
    }
    <Sortable
      class="rows"
      label="Baths"
      items={@baths}
      id={bath => "{bath.dye.name}-{bath.dip}"}
      name={bath => "{bath.dye.label}"}
      on.move={move_bath(value.from.index, value.to.index)}
    >
      view row(bath) { <BathRow at={bath.at} dye={bath.dye}/> }
    </Sortable>
    <button disabled={@baths.size < 2} on.click={use_easiest_order()}>
      "Find the order with fewest ties"
    </button>
  </section>
  <section>
    <h3>"Add a bath"</h3>
    <div class="chips">
      for dye in Dye.all {
        <button
          class="small"
          aria-label="Add {dye.label}"
          disabled={not studio.has_room_for_bath}
          on.click={studio.add_bath(dye)}
        >
          <Swatch color={dye.color}/>{dye.label}
        </button>
      }
    </div>
    if not studio.has_room_for_bath {
      <p class="muted">"There's room for {max_baths} baths. Remove one to add another."</p>
    }
  </section>
  <section>
    <h3>"These baths can make"</h3>
    <ul class="recipes">
      for color in Color.all {
        if not can_make(studio.baths, color) { continue }
        <li><Swatch color={color}/>"{color.label} "<small>{color.recipe_text()}</small></li>
      }
    </ul>
  </section>
}

view BathRow(at: Int, dye: Dye) {
  <span class="row-name">
    <Swatch color={dye.color}/>
    "Bath {at + 1}: {dye.label}"
    if studio.plan.bindings.all(binding => steps.sits_out(binding, at)) {
      <span class="badge">"not needed"</span>
    }
  </span>
  <button
    class="ghost icon small"
    aria-label="Remove bath {at + 1}"
    on.click={studio.change(it => _ = it.baths.remove(at))}
  >
    <Icon name={icons.x}/>
  </button>
}

fn move_bath(from: Int, to: Int) {
  studio.change(it => {
    dye = it.baths.remove(from)
    it.baths.insert(to, dye)
  })
}

fn use_easiest_order() {
  (order, ties_before) = (easiest_order(studio.plan), studio.plan.tie_count())
  studio.change(it => it.baths = order)
  saved = ties_before - studio.plan.tie_count()
  if saved == 0 {
    toasts.show("No other order needs fewer ties.")
  } else {
    toasts.show("This order saves {saved.with_noun("tie", "ties")}.", kind: :success)
  }
}
