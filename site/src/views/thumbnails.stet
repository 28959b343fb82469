import browser
import ../pictures/pens { Pen }
import ../rules/stripes { Colors }
import ../rules/tiles { Tile }

const smallest_side = 16

// A motif down the middle of a square, with a pixel for each cell.
pub view Thumbnail(tile: Tile, colors: Colors) {
  var surface: HTMLCanvasElement? = none

  live side = max(smallest_side, max(tile.width(), tile.height()))

  task paint {
    restart on @surface, tile, colors

    await next_draw()
    canvas = @surface else return
    pen = canvas.get_context("2d") else return
    paint_tile(pen, tile, colors, @side)
  }

  <canvas
    class="thumbnail"
    aria-hidden="true"
    width={@side}
    height={@side}
    on.mount={@surface = element}
  ></canvas>
}

fn paint_tile(pen: Pen, tile: Tile, colors: Colors, side: Int) {
  pen.fill_style = colors.ground.css()
  pen.fill_rect(0, 0, side, side)
  left = (side - tile.width()) / 2
  for row in 0..side {
    for column in 0..tile.width() {
      pen.fill_style = colors.of_part(tile.part_at(column, row % tile.height())).css()
      pen.fill_rect(left + column, row, 1, 1)
    }
  }
}
