import icons { Icon }
import extra/zoomable { Zoom, Zoomable }
import ../pictures/layout { Extent }
import ../studio
import ./cloth_canvas { ClothCanvas }
import ./measured { Measured }
import ./sliders { Slider }

pub view ClothView() {
  var room = Extent {}
  var zoom = Zoom.new()
  var is_woven = true

  <section class="cloth dark" aria-labelledby="cloth-title">
    <header>
      <h2 id="cloth-title">"The cloth"</h2>
      <div class="segmented">
        <button class="small" aria-pressed={not @is_woven} on.click={@is_woven = false}>
          "Bundled"
        </button>
        <button class="small" aria-pressed={@is_woven} on.click={@is_woven = true}>"Woven"</button>
      </div>
      <p id="cloth-size">{studio.cloth_size}</p>
    </header>
    <Measured room={edit @room}>
      <Zoomable label="The cloth, up close" zoom={edit @zoom} most={6.0} fills>
        <ClothCanvas id="cloth" room={@room} closeness={@zoom.scale.ceil()} is_woven={@is_woven}/>
      </Zoomable>
    </Measured>
    <footer><SlipControls/></footer>
  </section>
}

view SlipControls() {
  <Slider
    label="Slippage"
    reading={if studio.design.slip == 0 { "none" } else { "up to {studio.design.slip} mm" }}
    least={0}
    most={40}
    amount={studio.design.slip}
    on.slide={studio.adjust(it => it.slip = value)}
  />
  <button
    class="icon"
    aria-label="Slip another way"
    data-tip="Slip another way"
    on.click={studio.change(it => it.slip_seed = it.slip_seed +% 1)}
  >
    <Icon name={icons.shuffle}/>
  </button>
}
