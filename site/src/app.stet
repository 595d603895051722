import browser
import widgets/dialog
import widgets/shortcuts { Command }
import widgets/toasts
import widgets/tooltips
import ./book
import ./keyboard
import ./masthead { Masthead }
import ./panel/panel { Panel }
import ./press
import ./sheets/band_step { BandStep }
import ./sheets/field_book { FieldBook }
import ./sheets/findings { Findings }
import ./sheets/ranking_step { RankingStep }
import ./sheets/stake_steps { LoweringStep, WaterStep }
import ./spotlight

// No control saves a survey except by an edit, by replacing it whole, or by Undo or Redo.
claim never uses book.save except [book.change, book.remove_visit, book.replace_with]
claim never uses Storage.set except [book.save, book.step_back, book.step_forward]

type Shortcut = undo | redo | unpin

const commands = [
  Command { id: Shortcut.undo, label: "Undo", keys: "mod+z" },
  Command { id: Shortcut.redo, label: "Redo", keys: "mod+shift+z" },
  Command { id: Shortcut.unpin, label: "Unpin the figure", keys: "escape" },
]

fn run(shortcut: Shortcut) {
  match shortcut {
    :undo => book.step_back()
    :redo => book.step_forward()
    :unpin => spotlight.clear()
  }
}

// An entry counts as its field is left, which a browser doesn't do for a page that's closing.
task keep_last_entry {
  window.on_beforeunload(_ => leave_field())
  window.on_pagehide(_ => leave_field())
}

fn leave_field() {
  if document.active_element?.as<HTMLInputElement>() is some(field) { field.blur() }
  press.end()
}

view Page() {
  var listener = shortcuts.Listener()

  <div class="page light" on.keydown={if @listener.press(event, commands) is some(id) { run(id) }}>
    <Masthead/>
    <Panel/>
    <main>
      <Findings/>
      <FieldBook/>
      <LoweringStep/>
      <WaterStep/>
      <BandStep/>
      <RankingStep/>
    </main>
    <dialog.ConfirmDialog/>
    <toasts.ToastList/>
    <tooltips.Tooltips/>
  </div>
}
