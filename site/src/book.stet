// The field book that's open, which is kept in the browser, and the working that follows from it.
import storage
import extra/undo
import widgets/dialog
import widgets/toasts
import ./rules/changes { Change }
import ./rules/sample
import ./rules/survey { Survey }
import ./rules/working { Working }

var history = undo.History<Survey>.new()

// Once another tab has saved, an Undo here would erase its work.
live saved = storage.slot("survey", sample.survey(), on.outside_change: @history.clear())

pub live survey = @saved.value
pub live worked = Working(@survey)
pub live is_unreadable = @saved.is_unreadable
pub live can_undo = @history.can_undo()
pub live can_redo = @history.can_redo()

// Returns false if the edit was refused, after saying why.
pub fn change(wanted: Change) -> ignorable Bool {
  seen = copy @survey
  @saved.read_again()

  // An edit names its place by a number, which another tab may have given to something else.
  if not @survey.is_laid_out_like(seen) {
    toasts.show(
      "That wasn't kept. Another tab has changed the survey, so look again.",
      kind: :warning,
    )
    return false
  }

  edited = changes.changed(@survey, wanted) catch refusal {
    toasts.show(refusal.message, kind: :warning)
    return false
  }

  save(edited)
  true
}

// Undo is forgotten at a reload, so this asks before it drops the surveyor's own work.
pub action replace_with(next: Survey) {
  skip if running

  @saved.read_again()
  if @survey != sample.survey() {
    detail = "The readings that are here now will go."
    if not await dialog.confirm("Replace this survey?", detail, "Replace", is_destructive: true) {
      return
    }

    @saved.read_again()
  }

  save(next)
}

fn save(next: Survey) {
  if next == @survey { return }
  @history.record(@survey)
  @saved.set(next)
}

pub fn step_back() {
  @saved.read_again()
  var restored = copy @survey
  if @history.undo(edit restored) { @saved.set(restored) }
}

pub fn step_forward() {
  @saved.read_again()
  var restored = copy @survey
  if @history.redo(edit restored) { @saved.set(restored) }
}
