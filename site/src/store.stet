// The survey as the browser keeps it for every tab, and this tab's steps of Undo. No control calls
// this itself, since book.stet has to put its requests in order.
import storage
import extra/undo
import widgets/toasts
import ./rules/changes { Change }
import ./rules/sample
import ./rules/survey { Survey }

var history = undo.History<Survey>.new()

// This area outlasts a crash. Once another tab has saved, an Undo here would erase its work.
live saved =
  storage.slot("survey", sample.survey(), area: :unsent, on.outside_change: @history.clear())

// Earlier builds keep the survey here. It's read until the first save, and written for a rollback.
live older = storage.slot("survey", sample.survey())
live has_saved = @saved.found is not none or @saved.is_unreadable

pub live survey = if @has_saved { @saved.value } else { @older.value }
pub live is_unreadable = if @has_saved { @saved.is_unreadable } else { @older.is_unreadable }
pub live can_undo = @history.can_undo()
pub live can_redo = @history.can_redo()

// Takes in any save of another tab's that this one hasn't heard of.
pub fn read_again() { @saved.read_again() }

// What has to be as the surveyor saw it. An edit names its place by a number, which another tab may
// have given to something else, so it needs the layout. Her yes to a question needs everything that
// the question was worked out from.
pub type Need = layout | everything

// Whether another tab has changed what's needed since she saw it. If so, this tells her.
pub fn is_overtaken(seen: Survey, need: Need) -> Bool {
  is_as_seen = match need {
    :layout => @survey.is_laid_out_like(seen)
    :everything => @survey == seen
  }

  if not is_as_seen {
    toasts.show(
      "That wasn't kept. Another tab has changed the survey, so look again.",
      kind: :warning,
    )
  }

  not is_as_seen
}

// Reads the survey again for an edit. Returns false if that overtakes the edit.
pub fn catch_up() -> Bool {
  seen = copy @survey
  read_again()
  not is_overtaken(seen, :layout)
}

// The survey as the edit would leave it. Returns none if the rules refuse it, after saying why.
pub fn edited(wanted: Change) -> Survey? {
  changes.changed(@survey, wanted) catch refusal {
    toasts.show(refusal.message, kind: :warning)
    return none
  }
}

// Returns false if the rules refused the edit, after saying why.
pub fn apply(wanted: Change) -> ignorable Bool {
  // This doesn't ask, so nothing may use it to drop a visit's lengths.
  proved require wanted is not :remove_visit(_)

  save(edited(wanted) else return false)
  true
}

pub fn save(next: Survey) {
  if next == @survey { return }
  @history.record(@survey)
  write(next)
}

pub fn step_back() {
  read_again()
  var restored = copy @survey
  if @history.undo(edit restored) { write(restored) }
}

pub fn step_forward() {
  read_again()
  var restored = copy @survey
  if @history.redo(edit restored) { write(restored) }
}

// The two slots share one notice of a failed save, so the one that counts goes last.
fn write(next: Survey) {
  @older.set(next)
  @saved.set(next)
}
