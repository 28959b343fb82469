import router
import extra/undo
import widgets/dialog
import ../rules/stripes { Colors }
import ../rules/tiles { Cell, Part, Tile, blank_tile }
import ./swatches { Swatch }
import ./thumbnails { TileCanvas }

data Stroke { pointer: Int, last_cell: Cell, has_marked: Bool = false }

pub view MotifDialog(start: Tile, colors: Colors, on.keep: Tile, on.close) {
  // A plain stripe's tile is too small to draw on.
  var draft = if start.height() > 1 { start } else { blank_tile() }
  var history = undo.History<Tile>.new()
  var brush = Part.outline
  var is_mirrored = true

  var stroke: Stroke? = none

  // The cell that the keys draw on. Clear can leave a smaller grid.
  var moved_to = Cell { column: 0, row: 0 }
  live cursor = @draft.nearest_cell(@moved_to)

  // A drawing isn't saved until it's used.
  task guard_draft {
    run while @history.can_undo()

    await router.ask_before_leaving("Leave without using this drawing?")
  }

  action cancel() {
    skip if running

    if not @history.can_undo() or await may_discard() { await on.close() }
  }

  fn cell_under(pointer: PointerEvent) -> Cell {
    Cell {
      column: cell_at(pointer.x / pointer.width, @draft.width()),
      row: cell_at(pointer.y / pointer.height, @draft.height()),
    }
  }

  fn begin_stroke(pointer: PointerEvent) {
    if pointer.button != 0 { return }
    @stroke = Stroke { pointer: pointer.id, last_cell: cell_under(pointer) }
    continue_stroke(pointer)
  }

  fn continue_stroke(pointer: PointerEvent) {
    so_far = @stroke else return
    if so_far.pointer != pointer.id { return }
    to = cell_under(pointer)
    drawn = @draft.with_line(so_far.last_cell, to, @brush, @is_mirrored)

    // A whole stroke is one step to take back, if it changes anything.
    if drawn != @draft and not so_far.has_marked { @history.record(@draft) }
    @stroke = Stroke { ..so_far, last_cell: to, has_marked: so_far.has_marked or drawn != @draft }
    @draft = drawn
  }

  fn draw_by_key(key: KeyEvent) {
    if key.ctrl or key.alt or key.meta { return }
    (across, down) = move_for(key.key) else return
    key.prevent_default()
    from = @cursor
    to = @draft.nearest_cell(Cell { column: from.column + across, row: from.row + down })
    @moved_to = to
    if key.shift or (across, down) == (0, 0) {
      drawn = @draft.with_line(from, to, @brush, @is_mirrored)
      @history.change(edit @draft, it => it = drawn)
    }
  }

  <dialog.AlertDialog class="drawing" aria-labelledby="drawing-title" on.close={cancel()}>
    <h2 id="drawing-title">"Draw a motif"</h2>
    <div class="parts">
      for part in Part.all {
        <button class="plain" aria-pressed={part == @brush} on.click={@brush = part}>
          <Swatch color={colors.of_part(part)}/>{part.label}
        </button>
      }
    </div>
    <div class="drawing-grid" style.--columns={@draft.width()} style.--rows={@draft.height()}>
      <TileCanvas
        id="draft"
        role="application"
        tabindex="0"
        aria-label="One repeat of the motif"
        aria-describedby="drawing-keys"
        tile={@draft}
        colors={colors}
        columns={@draft.width()}
        rows={@draft.height()}
        on.pointerdown={begin_stroke(event)}
        on.pointermove={continue_stroke(event)}
        on.pointerup={@stroke = none}
        on.pointercancel={@stroke = none}
        on.keydown={draw_by_key(event)}
      />
      <div class="cursor" role="status" style.--column={@cursor.column} style.--row={@cursor.row}>
        part = @draft.part_at(@cursor.column, @cursor.row)
        <span class="sr-only">
          "Column {@cursor.column + 1}, row {@cursor.row + 1}: {part.label}"
        </span>
      </div>
    </div>
    <small id="drawing-keys" class="muted">
      "On the grid, the arrow keys move, Space paints, and Shift with an arrow draws a line."
    </small>
    <div class="row">
      <label><input type="checkbox" checked={edit @is_mirrored}/>"Draw both sides at once"</label>
      <button
        class="small end"
        disabled={not @history.can_undo()}
        on.click={@history.undo(edit @draft)}
      >
        "Take back"
      </button>
      <button class="small" on.click={@history.change(edit @draft, it => it = blank_tile())}>
        "Clear"
      </button>
    </div>
    <footer>
      <button on.click={cancel()}>"Cancel"</button>
      <button class="primary" on.click={on.keep(@draft)}>"Use this motif"</button>
    </footer>
  </dialog.AlertDialog>
}

// How many cells across and down a key goes. Those that paint go nowhere.
table move_for(key: Str) -> (Int, Int)? {
  "ArrowLeft"    => (-1, 0)
  "ArrowRight"   => (1, 0)
  "ArrowUp"      => (0, -1)
  "ArrowDown"    => (0, 1)
  " " or "Enter" => (0, 0)
  else           => none
}

fn may_discard() -> Bool {
  await dialog.confirm(
    "Discard this drawing?",
    accept: "Discard it",
    decline: "Keep drawing",
    is_destructive: true,
  )
}

// A pointer that's outside the grid is in the cell just past its edge.
fn cell_at(share: F64, count: Int) -> Int { (share * F64(count)).floor().to_int_clamped(-1, count) }
