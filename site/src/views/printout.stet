// On paper there are no tabs, so the printout has every step in turn. It's only drawn for printing.
import browser
import ../pictures/layout { Extent, chart_layout, lanes_that_fit }
import ../rules/bundles { bundle_name }
import ../rules/spans { pieces }
import ../rules/steps { step_summary, step_title }
import ../studio
import ../viewing
import ./chart_canvas { ChartCanvas, Legend }
import ./cloth_canvas { ClothCanvas }
import ./flags { Flags }
import ./winding_view { WindingView }
import ./worksheet_view { LoomOrder, StepTable, StepWeights, TyingAdvice }

// This fits both A4 and Letter, with a heading above it.
const picture_room = Extent { width: 680.0, height: 680.0 }

var is_printing = false

task follow_printing {
  window.on_beforeprint(_ => prepare())
  loop {
    await Window.wait_for(["afterprint"])
    @is_printing = false
  }
}

fn prepare() {
  viewing.set_tracing(none)
  @is_printing = true
}

pub action print_plan() {
  skip if running

  prepare()
  _ = await Window.next_frame()
  Window.print()
}

pub view Printout() {
  if not @is_printing { return }
  <div class="printout">
    <p>"{studio.cloth_size} · {studio.design.sett} threads per cm · {studio.plan_size}"</p>
    <Flags/>
    <ClothCanvas room={picture_room} closeness={1.0} is_woven/>
    <WindingView/>
    <div class="advice"><h2>"Tie and dye"</h2><TyingAdvice/></div>
    for step in viewing.steps { <PrintedStep step={step}/> }
    <LoomOrder/>
  </div>
}

view PrintedStep(step: Int) {
  title = step_title(studio.plan, step)

  <section class="step">
    <h2>{title}</h2>
    <p>{step_summary(studio.plan, step)}</p>
    <StepWeights step={step}/>
    <Legend/>
    // Paper doesn't scroll, so a wide chart is printed in parts, which may be on sheets of their
    // own.
    for bundles in pieces(studio.plan.bundles.size, lanes_that_fit(picture_room)) key bundles.from {
      <h3>"{title}: bundles {bundle_name(bundles.from)} to {bundle_name(bundles.to - 1)}"</h3>
      <ChartCanvas
        step={step}
        bundles={bundles}
        layout={chart_layout(picture_room, bundles.to - bundles.from, studio.tape)}
      />
    }
    <StepTable step={step}/>
  </section>
}
