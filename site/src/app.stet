import widgets/dialog
import widgets/shortcuts { Command }
import widgets/toasts
import widgets/tooltips
import ./book
import ./keyboard
import ./masthead { Masthead }
import ./panel/panel { Panel }
import ./questions
import ./sheets/band_step { BandStep }
import ./sheets/field_book { FieldBook }
import ./sheets/findings { Findings }
import ./sheets/ranking_step { RankingStep }
import ./sheets/stake_steps { LoweringStep, WaterStep }
import ./spotlight
import ./store
import ./typing

// No control saves a survey except by an edit, by replacing it whole, or by Undo or Redo.
claim never uses store.save except [store.apply, questions.remove_visit, questions.replace_with]
claim never uses Storage.set except [store.save, store.step_back, store.step_forward]

// Nor can a control get ahead of an entry that's waiting, by going around the book.
claim never uses Storage.set except [book.carry_out, typing.send_entry]

type Shortcut = undo | redo | unpin

const commands = [
  Command { id: Shortcut.undo, label: "Undo", keys: "mod+z" },
  Command { id: Shortcut.redo, label: "Redo", keys: "mod+shift+z" },
  Command { id: Shortcut.unpin, label: "Unpin the figure", keys: "escape" },
]

fn run(shortcut: Shortcut) {
  match shortcut {
    :undo => book.step_back()
    :redo => book.step_forward()
    :unpin => spotlight.clear()
  }
}

view Page() {
  var listener = shortcuts.Listener()

  <div class="page light" on.keydown={if @listener.press(event, commands) is some(id) { run(id) }}>
    <Masthead/>
    <Panel/>
    <main>
      <Findings/>
      <FieldBook/>
      <LoweringStep/>
      <WaterStep/>
      <BandStep/>
      <RankingStep/>
    </main>
    <dialog.ConfirmDialog/>
    <toasts.ToastList/>
    <tooltips.Tooltips/>
  </div>
}
