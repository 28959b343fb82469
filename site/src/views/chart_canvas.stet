// The chart itself and its legend, which are the same on screen and on paper.
import browser
import ../pictures/chart { paint_chart }
import ../pictures/layout { ChartLayout }
import ../pictures/pens { fresh_pen }
import ../rules/charts { lanes_for }
import ../rules/lengths { in_cm }
import ../rules/spans { Span }
import ../rules/steps { step_title }
import ../rules/worksheets { range_text }
import ../studio

var is_high_contrast = false

task follow_contrast {
  theme = window.match_media("(forced-colors: active)")
  loop {
    @is_high_contrast = theme.matches
    _ = await theme.next_change()
  }
}

pub view ChartCanvas(step: Int, bundles: Span, layout: ChartLayout, ...canvas) {
  var surface: HTMLCanvasElement? = none

  task paint {
    restart on @surface, studio.plan, step, bundles, layout, @is_high_contrast

    await next_draw()
    canvas = @surface else return
    pen = fresh_pen(canvas, layout.size, window.device_pixel_ratio.clamp(2.0, 3.0)) else return
    paint_chart(pen, lanes_for(studio.plan, step, bundles), layout, @is_high_contrast)
  }

  <canvas
    role="img"
    aria-label="The bundles and their ties at {step_title(studio.plan, step)}"
    style.width="{layout.size.width}px"
    style.height="{layout.size.height}px"
    on.mount={@surface = element}
    ...
  ></canvas>
}

pub view Legend() {
  <ul class="legend" aria-label="Legend">
    <li class="legend-tie">"Tie now"</li>
    <li class="legend-keep">"Leave tied"</li>
    <li class="legend-untie">"Untie"</li>
    <li class="legend-out">"Sits out this bath"</li>
    <li class="legend-count">"Thread count"</li>
    if studio.design.winding.fringe > 0 {
      <li class="legend-cloth">"Cloth {range_text(studio.tape.cloth())} cm"</li>
    }
    if studio.tape.is_folded {
      <li class="legend-fold">"Fold at {in_cm(studio.tape.fold())} cm"</li>
    }
    if not studio.plan.flagged.is_empty() { <li class="legend-flag">"Flagged"</li> }
  </ul>
}
