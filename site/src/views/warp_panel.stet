import ../rules/patterns { Mirror }
import ../rules/windings { Winding }
import ../studio
import ./sliders { Slider }
import ./winding_view { WarpAmount }

pub view WarpPanel() {
  <section role="radiogroup" aria-labelledby="across-title">
    <h3 id="across-title">"Mirror from side to side"</h3>
    for mirror in Mirror.all {
      <label class="choice">
        <input
          type="radio"
          name="across"
          aria-label={mirror.label}
          checked={studio.pattern.across == mirror}
          on.change={studio.change(it => it.pattern.across = mirror)}
        />
        <span>{mirror.label}</span>
        <span class="muted">{example_of(mirror)}</span>
      </label>
    }
    <p class="muted">"Mirrored threads join the same bundles, so they add width but no ties."</p>
  </section>
  <section>
    <h3>"Mirror from end to end"</h3>
    <label>
      <input
        type="checkbox"
        role="switch"
        checked={studio.pattern.mirrors_ends}
        on.change={studio.change(it => it.pattern.mirrors_ends = checked)}
      />
      "The bottom half reflects the top"
    </label>
    <label>
      <input
        type="checkbox"
        role="switch"
        disabled={not studio.pattern.mirrors_ends}
        checked={studio.design.folds_bundles}
        on.change={studio.change(it => it.folds_bundles = checked)}
      />
      "Fold the bundles to tie them"
    </label>
  </section>
  <section>
    <h3>"Size"</h3>
    <Slider
      label="Length"
      reading="{studio.pattern.length} cm"
      least={40}
      most={240}
      amount={studio.pattern.length}
      on.slide={studio.adjust(it => it.pattern.length = value)}
    />
    <Slider
      label="Sett"
      reading="{studio.design.sett} threads per cm"
      least={4}
      most={24}
      amount={studio.design.sett}
      on.slide={studio.adjust(it => it.sett = value)}
    />
  </section>
  <section>
    <h3>"Loom and yarn"</h3>
    <WindingControls winding={studio.design.winding}/>
    <p id="yarn" class="muted"><WarpAmount/></p>
  </section>
}

view WindingControls(winding: Winding) {
  <div class="winding-controls">
    <Slider
      label="Take-up"
      reading="{winding.take_up}%"
      least={0}
      most={30}
      amount={winding.take_up}
      on.slide={studio.adjust(it => it.winding.take_up = value)}
    />
    <Slider
      label="Fringe"
      reading="{winding.fringe} cm"
      least={0}
      most={30}
      amount={winding.fringe}
      on.slide={studio.adjust(it => it.winding.fringe = value)}
    />
    <Slider
      label="Top waste"
      reading="{winding.top_waste} cm"
      least={0}
      most={100}
      amount={winding.top_waste}
      on.slide={studio.adjust(it => it.winding.top_waste = value)}
    />
    <Slider
      label="Bottom waste"
      reading="{winding.bottom_waste} cm"
      least={0}
      most={100}
      amount={winding.bottom_waste}
      on.slide={studio.adjust(it => it.winding.bottom_waste = value)}
    />
  </div>
  <div class="grist">
    <Slider
      label="Yarn"
      reading="{winding.grist.with_commas()} m per 100 g"
      least={100}
      most={3000}
      amount={winding.grist}
      on.slide={studio.adjust(it => it.winding.grist = value)}
    />
    // The slider has more stops than pixels, so a finger can't reach every one.
    <input
      inputmode="numeric"
      aria-label="Meters per 100 g"
      value={winding.grist}
      on.change={studio.change(it => it.winding.grist = value)}
    />
  </div>
}

pub view MirrorWarning() {
  live loses_threads = studio.pattern.loses_threads()

  if not @loses_threads { return }
  <p id="lost-half" class="alert warning" role="status">
    "Only the left half of stripe {studio.pattern.stripes.size} is woven, since the cloth is mirrored around it. To keep all of it, mirror after the last stripe."
  </p>
}

// How three stripes would be laid out.
table example_of(mirror: Mirror) -> Str {
  :off      => "1 2 3"
  :centered => "1 2 3 2 1"
  :beyond   => "1 2 3 3 2 1"
}
