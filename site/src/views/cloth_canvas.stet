import browser
import ../pictures/cloth { fade_threads, paint_cloth, paint_strands, to_image }
import ../pictures/gathering { strands }
import ../pictures/layout { Extent, cloth_area }
import ../pictures/pens { fresh_pen }
import ../pictures/yarn { with_fringe, yarn_picture }
import ../rules/worksheets { handfuls }
import ../studio
import ../viewing

// Phones refuse a canvas with many more pixels than this gives.
const max_density = 6.0

const spreading_ms = 1400.0

live finished = studio.plan.finished()
live fringe_cm = studio.design.winding.fringe
live length_cm = F64(studio.pattern.length + 2 * @fringe_cm)
live dyed = @finished.map(colors => with_fringe(colors, @fringe_cm))

// `closeness` is how many times the canvas is enlarged on the screen.
pub view ClothCanvas(room: Extent, closeness: F64, is_woven: Bool, ...canvas) {
  var surface: HTMLCanvasElement? = none
  var image: OffscreenCanvas? = none
  var spread = 1.0

  live area = cloth_area(room, studio.width_cm, @length_cm)

  task dye {
    restart on @dyed, studio.threading, studio.slips

    @image = to_image(yarn_picture(@dyed, studio.threading, studio.slips))
  }

  task move_threads {
    restart on is_woven

    (goal, direction) = if is_woven { (1.0, 1.0) } else { (0.0, -1.0) }
    if Window.matches_media("(prefers-reduced-motion: reduce)") { @spread = goal }
    var last_frame = await Window.next_frame()
    while @spread != goal {
      now = await Window.next_frame()
      @spread = (@spread + direction * (now - last_frame) / spreading_ms).clamp(0.0, 1.0)
      last_frame = now
    }
  }

  task paint {
    restart on @surface, @image, @area, @spread, room, closeness, viewing.bundle

    await next_draw()
    canvas = @surface else return
    threads = @image else return
    density = min(max(window.device_pixel_ratio, 2.0) * closeness, max_density)
    pen = fresh_pen(canvas, room, density) else return
    if @spread < 1.0 {
      moving = strands(handfuls(studio.threading), eased(@spread))
      paint_strands(pen, threads, @area, moving, viewing.bundle)
      return
    }

    fringe = @area.height * F64(@fringe_cm) / @length_cm
    paint_cloth(pen, threads, @area, fringe, window.device_pixel_ratio * closeness)
    traced = viewing.bundle else return
    fade_threads(pen, @area, studio.threading.map(bundle => bundle != traced))
  }

  <canvas
    role="img"
    aria-label={if is_woven { "The woven cloth" } else { "The dyed threads, in their bundles" }}
    style.width="{room.width}px"
    style.height="{room.height}px"
    on.mount={@surface = element}
    ...
  ></canvas>
}

fn eased(share: F64) -> F64 { share * share * (3.0 - 2.0 * share) }
