// The design that's open, and all that follows from it.
import storage
import extra/undo
import widgets/dialog
import widgets/toasts
import ./rules/amounts { whole_warp }
import ./rules/designs { Design }
import ./rules/dyes { Dye }
import ./rules/plans { plan_for }
import ./rules/presets { Preset }
import ./rules/routes { max_baths }
import ./rules/slippage

const first_design = Preset.bukhara.design()

// Earlier versions of the page saved here, where a crash can take a minute of changes.
live saved_earlier = storage.slot("design", first_design)

live saved =
  storage.slot("design", @saved_earlier.value, area: :unsent, on.outside_change: forget_history())

task report_unreadable {
  run while @saved.is_unreadable or (@saved.found is none and @saved_earlier.is_unreadable)

  toasts.show(
    "Your saved design couldn't be read, so this is a different one.",
    kind: :error,
    duration: 0s,
  )
}

var history = undo.History<Design>.new()

// The design as it was before the changes that haven't yet been settled.
var before_adjusting: Design? = none

pub live can_undo = @history.can_undo() or (@before_adjusting is some(before) and before != @design)
pub live can_redo = @history.can_redo()

pub live design = @saved.value
pub live pattern = @design.pattern
pub live baths = @design.baths
pub live has_room_for_bath = @baths.size < max_baths
pub live plan = @design.plan()
pub live tape = @design.tape()
pub live amount = whole_warp(@plan, @tape)
pub live threading = @plan.threading()
pub live width_cm = F64(@threading.size) / F64(@design.sett)
pub live slips = slippage.slips(@threading.size, @design.slip, @design.slip_seed)

pub live cloth_size = "{@width_cm.to_fixed(1)} × {@pattern.length} cm · "
  + @threading.size.with_noun("thread", "threads")

pub live plan_size = @plan.bundles.size.with_noun("bundle", "bundles")
  + " · "
  + @plan.tie_count().with_noun("tie", "ties")

// Makes a change that's one step to undo.
pub fn change(make_change: fn(edit Design)) {
  settle()
  adjust(make_change)
  settle()
}

// Makes one of a slider's many small changes, which are all one step until `settle` is called.
pub fn adjust(make_change: fn(edit Design)) {
  var changed = copy @design
  make_change(edit changed)
  if changed == @design { return }
  if @before_adjusting is none { @before_adjusting = @design }
  @saved.set(changed)
}

pub fn settle() {
  if @before_adjusting.take() is some(before) and before != @design { @history.record(before) }
}

// Takes back the changes that haven't been settled, and leaves Undo and Redo as they were.
pub fn abandon() {
  if @before_adjusting.take() is some(before) { @saved.set(before) }
}

pub fn undo_change() {
  settle()
  var restored = copy @design
  if @history.undo(edit restored) { @saved.set(restored) }
}

pub fn redo_change() {
  settle()
  var restored = copy @design
  if @history.redo(edit restored) { @saved.set(restored) }
}

// Once another tab has changed the design, an Undo here would erase its work.
fn forget_history() {
  @before_adjusting = none
  @history.clear()
}

// Asks first if some of the weaver's own work would be replaced, since Undo ends at a reload.
pub fn open(other: Design, question: Str) {
  if @design != other and not Preset.all.any(preset => preset.design() == @design) {
    is_agreed = await dialog.confirm(
      question,
      detail: "It will replace the one that you've been working on.",
      accept: "Open it",
      decline: "Keep mine",
    )
    if not is_agreed { return }
  }

  change(it => it = other)
}

pub action start_from(preset: Preset) {
  skip if running

  await open(preset.design(), "Open the design “{preset.label}”?")
}

pub fn add_bath(dye: Dye) {
  if @has_room_for_bath { change(it => it.baths.push(dye)) }
}
