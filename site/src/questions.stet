// The two requests that ask before they drop the surveyor's work, since a reload forgets Undo.
import widgets/dialog
import ./store
import ./rules/format
import ./rules/removal
import ./rules/sample
import ./rules/survey { Survey }

pub action remove_visit(visit: Size) {
  skip if running

  next = store.edited(:remove_visit(visit)) else return
  seen = copy store.survey
  cost = removal.removal_of(seen, visit)
  if cost.lengths > 0 {
    title = "Remove the visit on {format.visit(seen, visit)}?"
    if not await dialog.confirm(title, cost.text(), "Remove the visit", is_destructive: true) {
      return
    }

    store.read_again()
    if store.is_overtaken(seen, :everything) { return }
  }

  store.save(next)
}

pub action replace_with(next: Survey) {
  skip if running

  proved require next.fits_page()

  store.read_again()
  if store.survey != sample.survey() {
    detail = "The readings that are here now will go."
    if not await dialog.confirm("Replace this survey?", detail, "Replace", is_destructive: true) {
      return
    }

    // Undo then brings back whatever another tab saved meanwhile.
    store.read_again()
  }

  store.save(next)
}
