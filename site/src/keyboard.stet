// Keeps the keyboard's focus in sight. A browser takes a field to be in view even if it's partly
// cut off, or is behind a table's pinned names.
import browser

// This many pixels more show beside the names, for the focus ring.
const margin = 6.0

// A window gives the focus back as she returns to it, and by then she may have scrolled away.
var is_returning = false

task follow_focus {
  window.on_blur(_ => @is_returning = document.active_element != document.body)
  document.on_focusin(_ => {
    if replace(edit @is_returning, false) { return }
    control = focused() else return
    show(control)
    show_once_drawn(control)
  })

  document.on_input(_ => show_once_drawn(focused() else return))
}

// What's being pressed doesn't count, since it has to stay under the pointer.
fn focused() -> Element? {
  control = try document.active_element
  if control.matches(":focus-visible:not(:active)") { control } else { none }
}

// An entry that Tab has sent can bring the line that says that the readings scroll. That's measured
// in one frame, and has pushed the table down by the next.
action show_once_drawn(control: Element) {
  restart if running

  for _ in 0..2 { _ = await Window.next_frame() }
  if focused() == control { show(control) }
}

fn show(control: Element) {
  control.scroll_into_view(block: :nearest, inline: :nearest)
  box = control.closest(".ledger") else return
  name = control.closest("tr")?.first_element_child else return
  if name.contains(control) { return }
  hidden = name.get_bounding_client_rect().right + margin - control.get_bounding_client_rect().left
  if hidden > 0.0 { box.scroll_left -= hidden }
}
