import browser
import icons { Icon }
import extra/zoomable { Zoom, Zoomable }
import ../pictures/cloth { fade_threads, paint_cloth, to_image }
import ../pictures/layout { Extent, cloth_area }
import ../pictures/pens { fresh_pen }
import ../pictures/yarn { yarn_picture }
import ../studio
import ../viewing
import ./measured { Measured }
import ./sliders { Slider }

// Phones refuse a canvas with many more pixels than this gives.
const max_density = 6.0

pub view ClothView() {
  var room = Extent {}
  var zoom = Zoom.new()
  var image: OffscreenCanvas? = none

  live dyed = List.filled_by(
    studio.plan.bundles.size,
    bundle => studio.plan.dyed(bundle, studio.plan.baths.size),
  )
  live area = cloth_area(@room, studio.width_cm, F64(studio.pattern.length))
  live closeness = @zoom.scale.ceil()

  task dye {
    restart on @dyed, studio.threading, studio.slips

    @image = to_image(yarn_picture(@dyed, studio.threading, studio.slips))
  }

  task paint {
    restart on @image, @room, @area, @closeness, viewing.bundle

    await next_draw()
    yarn_image = @image else return
    density = min(max(window.device_pixel_ratio, 2.0) * @closeness, max_density)
    pen = fresh_pen(document.element("canvas#cloth"), @room, density) else return
    paint_cloth(pen, yarn_image, @area, window.device_pixel_ratio * @closeness)
    if viewing.bundle is some(traced) {
      fade_threads(pen, @area, studio.threading.map(bundle => bundle != traced))
    }
  }

  <section class="cloth dark" aria-labelledby="cloth-title">
    <header>
      <h2 id="cloth-title">"The cloth"</h2>
      <p id="cloth-size">
        "{studio.width_cm.to_fixed(1)} × {studio.pattern.length} cm · {studio.threading.size.with_noun("thread", "threads")}"
      </p>
    </header>
    <Measured room={edit @room}>
      <Zoomable label="The cloth, up close" zoom={edit @zoom} most={6.0} fills>
        <canvas
          id="cloth"
          role="img"
          aria-label="The woven cloth"
          style.width="{@room.width}px"
          style.height="{@room.height}px"
        ></canvas>
      </Zoomable>
    </Measured>
    <footer><SlipControls/></footer>
  </section>
}

view SlipControls() {
  <Slider
    label="Slippage"
    reading={if studio.design.slip == 0 { "none" } else { "up to {studio.design.slip} mm" }}
    least={0}
    most={40}
    amount={studio.design.slip}
    on.slide={studio.adjust(it => it.slip = value)}
  />
  <button
    class="icon"
    aria-label="Slip another way"
    data-tip="Slip another way"
    on.click={studio.change(it => it.slip_seed = it.slip_seed +% 1)}
  >
    <Icon name={icons.shuffle}/>
  </button>
}
