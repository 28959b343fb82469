import icons { Icon }
import widgets/menus
import ../rules/presets { Preset }
import ../sharing
import ../studio
import ./printout
import ./thumbnails { Thumbnail }

pub view Toolbar() {
  <div class="toolbar">
    <button
      class="ghost icon"
      aria-label="Undo"
      data-tip="Undo"
      disabled={not studio.can_undo}
      on.click={studio.undo_change()}
    >
      <Icon name={icons.undo_2}/>
    </button>
    <button
      class="ghost icon"
      aria-label="Redo"
      data-tip="Redo"
      disabled={not studio.can_redo}
      on.click={studio.redo_change()}
    >
      <Icon name={icons.redo_2}/>
    </button>
    <menus.Menu popup_class="presets">
      view label() { "Start from"<Icon name={icons.chevron_down}/> }
      for preset in Preset.all { <PresetItem preset={preset}/> }
    </menus.Menu>
    <button on.click={sharing.copy_link()}><Icon name={icons.link}/>"Copy link"</button>
    <button class="primary" on.click={printout.print_plan()}>
      <Icon name={icons.printer}/>"Print the plan"
    </button>
  </div>
}

view PresetItem(preset: Preset) {
  live design = preset.design()

  middle = @design.pattern.stripes.last() else return

  <menus.MenuItem aria-label={preset.label} on.click={studio.start_from(preset)}>
    <Thumbnail tile={middle.tile()} colors={middle.colors}/>
    <span>
      {preset.label}
      <small>
        "{@design.baths.size.with_noun("bath", "baths")}, {@design.plan().tie_count().with_noun("tie", "ties")}"
      </small>
    </span>
  </menus.MenuItem>
}
