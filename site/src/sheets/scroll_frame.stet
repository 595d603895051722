// Says so while a sheet is too wide for its box, since a browser may hide its scroll bars.
import browser
import icons { Icon }

pub view ScrollFrame(hint: Text, children: view()) {
  var is_too_wide = false
  var has_more = false

  fn measure(box: Element) {
    hidden_width = box.scroll_width - box.client_width
    @is_too_wide = hidden_width > 0
    @has_more = F64(hidden_width) - box.scroll_left >= 1.0
  }

  fn watch(frame: HTMLElement) {
    box = frame.query_selector(".ledger") else panic("a frame holds a sheet")
    observer = ResizeObserver(_ => measure(box))
    observer.observe(box)
    observer.observe(box.query_selector("table") else panic("a sheet has a table"))
    box.on_scroll(_ => measure(box))
  }

  if @is_too_wide {
    <p class="cluster hint">{hint}<Icon name={icons.move_horizontal}/></p>
  }
  <div class="frame" class.has-more={@has_more} on.mount={watch(element)}>children()</div>
}
