// Takes an entry from its field to the survey. It's sent at once, unless a press left the field.
// That happens as the button goes down, but the click comes only as it comes up. The entry could
// move the control or take it away in between, so it waits until the press ends, or until the
// control makes its request in book.stet.
import browser
import widgets/toasts
import ./store
import ./rules/changes { Change }
import ./rules/entries { Place }
import ./rules/survey { Survey }

// What was typed, and the survey that the page was showing then.
data Entry { place: Place, typed: Text, seen: Survey }

var waiting: Entry? = none
var is_down = false

// What the last press began on, and whether it left a field with an entry in it.
var pressed: EventTarget? = none
var had_entry = false

pub live is_waiting = @waiting is not none

pub fn waiting_text(place: Place) -> Text? {
  if @waiting is some(entry) and entry.place == place { entry.typed } else { none }
}

pub fn take_entry(place: Place, typed: Text) {
  send_entry()
  @waiting = Entry { place, typed, seen: store.survey }
  if @is_down { @had_entry = true } else { send_entry() }
}

// Saves the entry that's waiting, if there is one, or else says why it can't be kept.
pub fn send_entry() {
  Entry { place, typed, seen } = @waiting.take() else return
  if store.is_overtaken(seen, :layout) { return }
  wanted: Change = match place {
    :glacier_name => :name_glacier(typed)
    :stake_name(stake) => :name_stake(stake, typed)
    :number(field) => entries.change_for(field, typed) else {
      toasts.show("That wasn't kept. {entries.advice(field)}", kind: :warning)
      return
    }
  }

  if store.catch_up() { store.apply(wanted) }
}

// An entry counts as its field is left, which a browser doesn't do for a page that's closing.
task keep_last_entry {
  window.on_beforeunload(_ => leave_field())
  window.on_pagehide(_ => leave_field())
}

fn leave_field() {
  if document.active_element?.as<HTMLInputElement>() is some(field) { field.blur() }
  end_press()
}

task follow_presses {
  // A finger leaves the field only once it has lifted, in the mouse's events that follow.
  window.on_pointerdown(_ => begin_press(), capture: true)
  window.on_mousedown(event => begin_click(event), capture: true)
  window.on_pointerup(_ => end_after_click(), capture: true)
  window.on_mouseup(_ => end_after_click(), capture: true)

  // A press can also end with no click, and even with no release that the page hears.
  window.on_pointercancel(_ => end_press(), capture: true)
  window.on_contextmenu(_ => end_press(), capture: true)
  window.on_keydown(event => if not event.repeat { end_press() }, capture: true)
  window.on_blur(_ => end_press())
}

fn begin_press() {
  end_after_click.stop()
  @is_down = true
}

// The entry has been sent by the second half of a double click, and may have put another field
// under the pointer. That one mustn't take the focus.
fn begin_click(event: MouseEvent) {
  begin_press()
  if event.detail <= 1 {
    (@pressed, @had_entry) = (event.target, @is_waiting)
  } else if @had_entry and event.target != @pressed {
    event.prevent_default()
  }
}

action end_after_click() {
  restart if running

  await sleep(0ms)
  end_press()
}

fn end_press() {
  @is_down = false
  send_entry()
}
