import extra/data_table { column }
import widgets/tabs
import ../rules/bundles { bundle_name }
import ../rules/lengths { in_cm }
import ../rules/steps { step_title }
import ../rules/weights { weights_for }
import ../rules/worksheets { handfuls, instructions }
import ../studio
import ../viewing
import ./step_tabs { StepTabs }

pub view WorksheetView() {
  <section class="sheet worksheet">
    <header>
      <h2>"Tie and dye"</h2>
      <TyingAdvice/>
    </header>
    <div>
      <StepTabs id="sheets"/>
      <tabs.Panel id="sheets">
        <StepWeights step={viewing.step}/>
        <StepTable step={viewing.step}/>
      </tabs.Panel>
    </div>
  </section>
}

pub view TyingAdvice() {
  live has_fringe = studio.design.winding.fringe > 0

  <p>
    "Stretch each bundle taut, and mark where the top of the {if @has_fringe { "fringe" } else { "cloth" }} will be, as “Wind the warp” says. Every measurement is in centimeters on the yarn, from that mark, with any take-up already in it."
  </p>
  if studio.tape.is_folded {
    <p>
      "Fold each bundle before the first tie, {in_cm(studio.tape.fold())} cm from the mark. Measure that, since the cut ends may not meet. Each tie wraps both layers, and one that reaches the fold ends there. Unfold the bundle after the last tie comes off."
    </p>
  }
  <p>
    "Give each range its own tight wrapping, even where two touch, since they come off at different times. Rinse and dry the yarn before you untie it."
  </p>
  <p>
    if @has_fringe {
      "The fringe carries on each thread's end color, so a tie that reaches an end of the cloth runs on to the fringe's tip. Yarn beyond the tips isn't tied, and takes every bath that its bundle goes into."
    } else {
      "Yarn beyond the cloth's ends isn't tied. It takes every bath that its bundle goes into, so its color may differ from the fringe in the picture."
    }
  </p>
}

pub view StepWeights(step: Int) {
  weights = weights_for(studio.plan, studio.tape, step) else return

  <p class="weights">
    "{studio.plan.baths[step].label} takes "
    <strong>"{weights.dipped.with_commas()} g"</strong>
    " of dry yarn, with "
    <strong>"{weights.bare.with_commas()} g"</strong>
    " bare."
  </p>
}

pub view StepTable(step: Int) {
  live rows = instructions(studio.plan, studio.tape, step)
  live columns = [
    column("bundle", "Bundle", sortable: false),
    column("threads", "Threads", sortable: false),
    column("untie", "Untie (cm)", sortable: false, hidden: step == 0, cell_class: "wrap"),
    column(
      "tie",
      "Tie (cm)",
      sortable: false,
      hidden: step == studio.baths.size,
      cell_class: "wrap",
    ),
    // On paper, this may be all that tells one step's sheet from another's.
    column("next", "Then ({step_title(studio.plan, step)})", sortable: false),
  ]

  // Every bundle is on the one page, so that none is missed or left off a printout.
  live table =
    data_table.table(@rows, row => row.bundle, @columns, data_table.Query { page_size: @rows.size })

  <data_table.Table table={@table} label="What each bundle needs">
    view cell(row, field) {
      match field {
        "untie" => <Ranges text={row.untie}/>
        "tie" => <Ranges text={row.tie}/>
        else => "{@table.cell_text(row, field)}"
      }
    }
  </data_table.Table>
}

// A range mustn't be broken at its dash.
view Ranges(text: Str) {
  for at, range in text.words().list() key at { <span class="place">{range}</span>" " }
}

pub view LoomOrder() {
  <section class="sheet">
    <header>
      <h2>"Dress the loom"</h2>
      <p>
        "With the top marks level, take threads from the bundles in this order, from left to right. The pattern appears as they're laid side by side."
      </p>
    </header>
    <ol class="handfuls">
      for at, handful in handfuls(studio.threading) key at {
        (from, to) = (handful.threads.from, handful.threads.to)
        <li>
          <span><strong>{bundle_name(handful.bundle)}</strong>" × {to - from} "</span>
          <small>
            if to - from > 1 { "{from + 1}–{to}" } else { "{to}" }
          </small>
        </li>
      }
    </ol>
  </section>
}
