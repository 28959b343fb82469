import icons { Icon }
import ../rules/dyes { Color, can_make }
import ../rules/motifs { Motif }
import ../rules/tiles { Part }
import ../stripe_editing
import ../studio
import ./sliders { Slider }
import ./stripe_drawing { StripeDrawing }
import ./swatches { Swatch }
import ./thumbnails { Thumbnail }

live stripe = stripe_editing.stripe

pub view StripeEditor() {
  <MotifChoice/>
  <ColorChoice/>
  <Proportions/>
}

view MotifChoice() {
  var is_drawing = false

  fn use_motif(motif: Motif) {
    stripe_editing.change(it => (it.motif, it.drawing) = (motif, none))
  }

  <section>
    <h3>"This stripe's motif"</h3>
    <div class="motifs">
      for motif in Motif.all {
        <button
          class="plain"
          aria-label={motif.label}
          data-tip={motif.label}
          aria-pressed={@stripe.drawing is none and @stripe.motif == motif}
          on.click={use_motif(motif)}
        >
          <Thumbnail tile={motif.tile()} colors={@stripe.colors}/>
        </button>
      }
      <button
        class="plain draw"
        aria-label="Draw your own"
        aria-pressed={@stripe.drawing is not none}
        on.click={@is_drawing = true}
      >
        <Icon name={icons.pencil}/>"Draw"
      </button>
    </div>
  </section>
  if @is_drawing { <StripeDrawing on.close={@is_drawing = false}/> }
}

view ColorChoice() {
  var chosen_part = Part.ground

  live tile = @stripe.tile()
  live parts = Part.all.filter(other => @tile.has(other))
  live part = if @parts.has(@chosen_part) { @chosen_part } else { @parts[0] }

  fn recolor(color: Color) {
    target = @part
    stripe_editing.change(it => it.colors.of_part(target) = color)
  }

  <section>
    <header>
      <h3>"Its colors"</h3><small class="muted">"Flagged ones need another bath"</small>
    </header>
    <div class="parts">
      for other in @parts {
        <button class="plain" aria-pressed={other == @part} on.click={@chosen_part = other}>
          <FlaggedSwatch color={@stripe.colors.of_part(other)}/>{other.label}
        </button>
      }
    </div>
    <div class="colors" role="group" aria-label="{@part.label} color">
      for color in Color.all {
        warning = if can_make(studio.baths, color) { "" } else { ", which these baths can't make" }
        <button
          class="plain"
          aria-label="{color.label}{warning}"
          data-tip="{color.label} ({color.recipe_text()}){warning}"
          aria-pressed={@stripe.colors.of_part(@part) == color}
          on.click={recolor(color)}
        >
          <FlaggedSwatch color={color}/>
        </button>
      }
    </div>
  </section>
}

view FlaggedSwatch(color: Color) {
  <span class="flagged-swatch">
    <Swatch color={color}/>
    if not can_make(studio.baths, color) { <Icon name={icons.flag}/> }
  </span>
}

view Proportions() {
  live tile = @stripe.tile()
  live width_cm = F64(@tile.width() * @stripe.threads_per_cell) / F64(studio.design.sett)

  <section class="pairs">
    <Slider
      label="Width"
      reading="{@width_cm.to_fixed(1)} cm"
      least={1}
      most={12}
      amount={@stripe.threads_per_cell}
      on.slide={stripe_editing.adjust(it => it.threads_per_cell = value)}
    />
    if @tile.height() > 1 {
      <Slider
        label="Repeat"
        reading="{@tile.height() * @stripe.cm_per_cell} cm"
        least={1}
        most={4}
        amount={@stripe.cm_per_cell}
        on.slide={stripe_editing.adjust(it => it.cm_per_cell = value)}
      />
      <label>
        <input
          type="checkbox"
          checked={@stripe.is_dropped}
          on.change={stripe_editing.change(it => it.is_dropped = checked)}
        />
        "Half drop"
      </label>
      <label>
        <input
          type="checkbox"
          checked={@stripe.is_flipped}
          on.change={stripe_editing.change(it => it.is_flipped = checked)}
        />
        "Upside down"
      </label>
    }
  </section>
}
