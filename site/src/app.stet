import widgets/dialog
import widgets/shortcuts { Command }
import widgets/toasts
import widgets/tooltips
import ./studio
import ./views/chart_view { ChartView }
import ./views/cloth_view { ClothView }
import ./views/controls { Controls }
import ./views/flags { Flags }
import ./views/printout { Printout }
import ./views/toolbar { Toolbar }
import ./views/warp_panel { MirrorWarning }
import ./views/winding_view { WindingView }
import ./views/worksheet_view { LoomOrder, WorksheetView }

type Shortcut = undo | redo

const commands = [
  Command { id: Shortcut.undo, label: "Undo", keys: "mod+z" },
  Command { id: Shortcut.redo, label: "Redo", keys: "mod+shift+z" },
]

var listener = shortcuts.Listener()

fn hear(key: KeyEvent) {
  shortcut = @listener.press(key, commands) else return
  match shortcut {
    :undo => studio.undo_change()
    :redo => studio.redo_change()
  }
}

view Page() {
  <div class="page" on.keydown={hear(event)}>
    <header class="masthead">
      <hgroup>
        <h1>"Tied Before It's Woven"</h1>
        <p>"Design an ikat, then tie and dye its threads before they reach the loom."</p>
      </hgroup>
      <Toolbar/>
    </header>
    <main>
      <Controls/>
      <div class="stage">
        <Flags/>
        <MirrorWarning/>
        <div class="bench"><ClothView/><ChartView/></div>
      </div>
      <WindingView/>
      <WorksheetView/>
      <LoomOrder/>
    </main>
    <Printout/>
    <dialog.ConfirmDialog/>
    <toasts.ToastList/>
    <tooltips.Tooltips/>
  </div>
}
