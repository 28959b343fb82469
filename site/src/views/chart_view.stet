import browser
import widgets/tabs
import ../pictures/chart { paint_chart }
import ../pictures/layout { ChartLayout, Extent, chart_layout }
import ../pictures/pens { fresh_pen }
import ../rules/charts { lanes_for }
import ../rules/lengths { in_cm }
import ../rules/spans { Span }
import ../rules/steps { step_summary, step_title }
import ../rules/worksheets { range_text, tracing_summary }
import ../studio
import ../viewing
import ./measured { Measured }
import ./swatches { Swatch }

pub view ChartView() {
  var room = Extent {}

  live layout = chart_layout(@room, studio.plan.bundles.size, studio.tape)

  <section class="chart light" aria-labelledby="chart-title">
    <header>
      <hgroup>
        <h2 id="chart-title">"The binding chart"</h2>
        <p id="plan-size">{studio.plan_size}</p>
      </hgroup>
      <StepTabs id="steps"/>
    </header>
    <tabs.Panel id="steps">
      <Measured room={edit @room}>
        <TraceableChart layout={@layout}/>
      </Measured>
    </tabs.Panel>
    <footer>
      <Summary/>
      <Legend/>
      if @layout.size.width > @room.width {
        <small class="muted">"Scroll the chart sideways for more bundles →"</small>
      }
    </footer>
  </section>
}

// No word that pointing gives is wider than the one in its place here.
const longest_tracing_summary =
  "Bundle WW, 8,888 threads. Leave 888.8–888.888 cm tied until after bath 8."

// The hidden lines lie under the one that shows, and keep room for it to wrap. Otherwise the chart
// would change size under the pointer.
view Summary() {
  live of_step = step_summary(studio.plan, viewing.step)

  <div class="summary">
    <p id="step-summary" role="status" class.traced={viewing.tracing is not none}>
      if viewing.tracing is some(tracing) {
        "{tracing_summary(studio.plan, studio.tape, viewing.step, tracing.bundle, tracing.cm)}"
      } else {
        "{@of_step}"
      }
    </p>
    <p class="room">{@of_step}</p>
    <p class="room traced">{longest_tracing_summary}</p>
  </div>
}

pub view StepTabs(id: HtmlName) {
  <tabs.Tabs
    id={id}
    aria-label="Steps"
    items={viewing.steps}
    selected={viewing.step}
    on.select={viewing.show_step(value)}
  >
    view label(step) {
      if studio.baths.get(step) is some(dye) { <Swatch color={dye.color}/> }
      {step_title(studio.plan, step)}
    }
  </tabs.Tabs>
}

view TraceableChart(layout: ChartLayout) {
  fn follow(pointer: PointerEvent) {
    cm = layout.cm_at(pointer.y)
    viewing.set_tracing(layout.bundle_at(pointer.x).map(bundle => viewing.Tracing { bundle, cm }))
  }

  fn step_along(by: Int) {
    viewing.trace_next(by)
    Window.scroll_into_view("traced-lane")
  }

  // A finger leaves as soon as it has tapped, so its bundle stays until the focus moves on.
  <ChartCanvas
    id="chart"
    tabindex="0"
    step={viewing.step}
    bundles={Span { from: 0, to: studio.plan.bundles.size }}
    layout={layout}
    on.pointermove={if not event.touch { follow(event) }}
    on.pointerup={follow(event)}
    on.pointerleave={if not event.touch { viewing.set_tracing(none) }}
    on.blur={viewing.set_tracing(none)}
    on.keydown.escape={viewing.set_tracing(none)}
    on.keydown.left.prevent={step_along(-1)}
    on.keydown.right.prevent={step_along(1)}
  />
  if viewing.bundle is some(bundle) {
    <div
      id="traced-lane"
      style.left="{layout.middle_of(bundle)}px"
      style.width="{layout.lane_width + 2.0}px"
    ></div>
  }
}

var is_high_contrast = false

task follow_contrast {
  theme = window.match_media("(forced-colors: active)")
  loop {
    @is_high_contrast = theme.matches
    _ = await theme.next_change()
  }
}

pub view ChartCanvas(step: Int, bundles: Span, layout: ChartLayout, ...canvas) {
  var surface: HTMLCanvasElement? = none

  task paint {
    restart on @surface, studio.plan, step, bundles, layout, @is_high_contrast

    await next_draw()
    canvas = @surface else return
    pen = fresh_pen(canvas, layout.size, window.device_pixel_ratio.clamp(2.0, 3.0)) else return
    paint_chart(pen, lanes_for(studio.plan, step, bundles), layout, @is_high_contrast)
  }

  <canvas
    role="img"
    aria-label="The bundles and their ties at {step_title(studio.plan, step)}"
    style.width="{layout.size.width}px"
    style.height="{layout.size.height}px"
    on.mount={@surface = element}
    ...
  ></canvas>
}

pub view Legend() {
  <ul class="legend" aria-label="Legend">
    <li class="legend-tie">"Tie now"</li>
    <li class="legend-keep">"Leave tied"</li>
    <li class="legend-untie">"Untie"</li>
    <li class="legend-out">"Sits out this bath"</li>
    <li class="legend-count">"Thread count"</li>
    if studio.design.winding.fringe > 0 {
      <li class="legend-cloth">"Cloth {range_text(studio.tape.cloth())} cm"</li>
    }
    if studio.tape.is_folded {
      <li class="legend-fold">"Fold at {in_cm(studio.tape.fold())} cm"</li>
    }
    if not studio.plan.flagged.is_empty() { <li class="legend-flag">"Flagged"</li> }
  </ul>
}
