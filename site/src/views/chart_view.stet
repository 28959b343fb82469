// The chart's panel on the screen.
import widgets/tabs
import ../pictures/layout { ChartLayout, Extent, chart_layout }
import ../rules/spans { Span }
import ../rules/steps { step_summary }
import ../rules/worksheets { longest_tracing_summary, tracing_summary }
import ../studio
import ../viewing
import ./chart_canvas { ChartCanvas, Legend }
import ./measured { Measured }
import ./step_tabs { StepTabs }

pub view ChartView() {
  var room = Extent {}

  live layout = chart_layout(@room, studio.plan.bundles.size, studio.tape)

  <section class="chart light" aria-labelledby="chart-title">
    <header>
      <hgroup>
        <h2 id="chart-title">"The binding chart"</h2>
        <p id="plan-size">{studio.plan_size}</p>
      </hgroup>
      <StepTabs id="steps"/>
    </header>
    <tabs.Panel id="steps">
      <Measured room={edit @room}>
        <TraceableChart layout={@layout}/>
      </Measured>
    </tabs.Panel>
    <footer>
      <Summary/>
      <Legend/>
      if @layout.size.width > @room.width {
        <small class="muted">"Scroll the chart sideways for more bundles →"</small>
      }
    </footer>
  </section>
}

// The hidden lines lie under the one that shows, and keep room for it to wrap. Otherwise the chart
// would change size under the pointer.
view Summary() {
  live of_step = step_summary(studio.plan, viewing.step)

  <div class="summary">
    <p id="step-summary" role="status" class.traced={viewing.tracing is not none}>
      if viewing.tracing is some(tracing) {
        "{tracing_summary(studio.plan, studio.tape, viewing.step, tracing.bundle, tracing.cm)}"
      } else {
        "{@of_step}"
      }
    </p>
    <p class="room">{@of_step}</p>
    <p class="room traced">{longest_tracing_summary}</p>
  </div>
}

view TraceableChart(layout: ChartLayout) {
  fn follow(pointer: PointerEvent) {
    cm = layout.cm_at(pointer.y)
    viewing.set_tracing(layout.bundle_at(pointer.x).map(bundle => viewing.Tracing { bundle, cm }))
  }

  fn step_along(by: Int) {
    viewing.trace_next(by)
    Window.scroll_into_view("traced-lane")
  }

  // A finger leaves as soon as it has tapped, so its bundle stays until the focus moves on.
  <ChartCanvas
    id="chart"
    tabindex="0"
    step={viewing.step}
    bundles={Span { from: 0, to: studio.plan.bundles.size }}
    layout={layout}
    on.pointermove={if not event.touch { follow(event) }}
    on.pointerup={follow(event)}
    on.pointerleave={if not event.touch { viewing.set_tracing(none) }}
    on.blur={viewing.set_tracing(none)}
    on.keydown.escape={viewing.set_tracing(none)}
    on.keydown.left.prevent={step_along(-1)}
    on.keydown.right.prevent={step_along(1)}
  />
  if viewing.bundle is some(bundle) {
    <div
      id="traced-lane"
      style.left="{layout.middle_of(bundle)}px"
      style.width="{layout.lane_width + 2.0}px"
    ></div>
  }
}
