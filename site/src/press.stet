// A press leaves the field that was being typed in as the button goes down, but clicks only as it
// comes up. The entry could move the control or take it away in between, so it's held until then.
import browser
import ./book
import ./rules/entries { Place }

var is_down = false

// What the last press began on, and whether it left a field with an entry in it.
var pressed: EventTarget? = none
var had_entry = false

task follow_presses {
  // A finger leaves the field only once it has lifted, in the mouse's events that follow.
  window.on_pointerdown(_ => begin(), capture: true)
  window.on_mousedown(event => begin_click(event), capture: true)
  window.on_pointerup(_ => end_after_click(), capture: true)
  window.on_mouseup(_ => end_after_click(), capture: true)

  // A press can also end with no click, and even with no release that the page hears.
  window.on_pointercancel(_ => end(), capture: true)
  window.on_contextmenu(_ => end(), capture: true)
  window.on_keydown(event => if not event.repeat { end() }, capture: true)
  window.on_blur(_ => end())
}

pub fn take_entry(place: Place, typed: Text) {
  book.hold_entry(place, typed)
  if @is_down { @had_entry = true } else { book.send_entry() }
}

fn begin() {
  end_after_click.stop()
  @is_down = true
}

// The entry has been sent by the second half of a double click, and may have put another field
// under the pointer. That one mustn't take the focus.
fn begin_click(event: MouseEvent) {
  begin()
  if event.detail <= 1 {
    (@pressed, @had_entry) = (event.target, book.holds_entry)
  } else if @had_entry and event.target != @pressed {
    event.prevent_default()
  }
}

action end_after_click() {
  restart if running

  await sleep(0ms)
  end()
}

pub fn end() {
  @is_down = false
  book.send_entry()
}
