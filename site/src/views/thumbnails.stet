import browser
import ../pictures/pens { Pen }
import ../rules/stripes { Colors }
import ../rules/tiles { Tile }

const smallest_side = 16

pub view Thumbnail(tile: Tile, colors: Colors) {
  side = max(smallest_side, max(tile.width(), tile.height()))

  <TileCanvas
    class="thumbnail"
    aria-hidden="true"
    tile={tile}
    colors={colors}
    columns={side}
    rows={side}
  />
}

// A motif, repeated down the middle of a canvas that has a pixel for each cell.
pub view TileCanvas(tile: Tile, colors: Colors, columns: Int, rows: Int, ...canvas) {
  var surface: HTMLCanvasElement? = none

  task paint {
    restart on @surface, tile, colors

    await next_draw()
    pen = @surface?.get_context("2d") else return
    paint_tile(pen, tile, colors, columns, rows)
  }

  <canvas width={columns} height={rows} on.mount={@surface = element} ...></canvas>
}

fn paint_tile(pen: Pen, tile: Tile, colors: Colors, columns: Int, rows: Int) {
  pen.fill_style = colors.ground.css()
  pen.fill_rect(0, 0, columns, rows)
  left = (columns - tile.width()) / 2
  for row in 0..rows {
    for column in 0..tile.width() {
      pen.fill_style = colors.of_part(tile.part_at(column, row % tile.height())).css()
      pen.fill_rect(left + column, row, 1, 1)
    }
  }
}
