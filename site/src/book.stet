// The field book that's open, which is kept in the browser, and the working that follows from it.
import storage
import extra/undo
import widgets/dialog
import widgets/toasts
import ./rules/changes { Change }
import ./rules/entries { Place }
import ./rules/format
import ./rules/removal
import ./rules/sample
import ./rules/survey { Stake, Survey }
import ./rules/working { Working }

const overtaken = "That wasn't kept. Another tab has changed the survey, so look again."

// What was typed, and the survey that the page was showing then.
data Entry { place: Place, typed: Text, seen: Survey }

var history = undo.History<Survey>.new()

// An entry that's waiting for a press to end. Every edit sends it first, so the two keep their
// order.
var held: Entry? = none

// This area outlasts a crash. Once another tab has saved, an Undo here would erase its work.
live saved =
  storage.slot("survey", sample.survey(), area: :unsent, on.outside_change: @history.clear())

// Earlier builds keep the survey here. It's read until the first save, and written for a rollback.
live older = storage.slot("survey", sample.survey())
live has_saved = @saved.found is not none or @saved.is_unreadable

pub live survey = if @has_saved { @saved.value } else { @older.value }
pub live worked = Working(@survey)
pub live is_by_line = @worked.method_in_use() == :line
pub live is_unreadable = if @has_saved { @saved.is_unreadable } else { @older.is_unreadable }
pub live holds_entry = @held is not none
pub live can_undo = @history.can_undo() or @holds_entry
pub live can_redo = @history.can_redo()

pub fn hold_entry(place: Place, typed: Text) {
  send_entry()
  @held = Entry { place, typed, seen: @survey }
}

pub fn held_text(place: Place) -> Text? {
  if @held is some(entry) and entry.place == place { entry.typed } else { none }
}

pub fn send_entry() {
  Entry { place, typed, seen } = @held.take() else return
  if not @survey.is_laid_out_like(seen) {
    toasts.show(overtaken, kind: :warning)
    return
  }

  match place {
    :glacier_name => change(:name_glacier(typed))
    :stake_name(stake) => change(:name_stake(stake, typed))
    :number(field) => if entries.change_for(field, typed) is some(wanted) {
      change(wanted)
    } else {
      toasts.show("That wasn't kept. {entries.advice(field)}", kind: :warning)
    }
  }
}

// Returns false if the edit was refused, after saying why.
pub fn change(wanted: Change) -> ignorable Bool {
  // This doesn't ask, so no control may use it to drop a visit's lengths.
  proved require wanted is not :remove_visit(_)

  save(edited(wanted) else return false)
  true
}

pub fn switch(stake: Stake) { change(:switch_stake(stake.id, not stake.is_on)) }

pub action remove_visit(visit: Size) {
  skip if running

  next = edited(:remove_visit(visit)) else return
  seen = copy @survey
  cost = removal.removal_of(seen, visit)
  if cost.lengths > 0 {
    title = "Remove the visit on {format.visit(seen, visit)}?"
    if not await dialog.confirm(title, cost.text(), "Remove the visit", is_destructive: true) {
      return
    }

    // She agreed to what the question said, which another tab's edit may have made untrue.
    @saved.read_again()
    if @survey != seen {
      toasts.show(overtaken, kind: :warning)
      return
    }
  }

  save(next)
}

// The survey as the edit would leave it. Returns none if it's refused, after saying why.
fn edited(wanted: Change) -> Survey? {
  seen = copy @survey
  @saved.read_again()

  // An edit names its place by a number, which another tab may have given to something else.
  if not @survey.is_laid_out_like(seen) {
    toasts.show(overtaken, kind: :warning)
    return none
  }

  // This comes after that check, which it would otherwise satisfy by reading the survey again.
  send_entry()
  changes.changed(@survey, wanted) catch refusal {
    toasts.show(refusal.message, kind: :warning)
    return none
  }
}

// Undo is forgotten at a reload, so this asks before it drops the surveyor's own work.
pub action replace_with(next: Survey) {
  skip if running

  proved require next.fits_page()

  send_entry()
  @saved.read_again()
  if @survey != sample.survey() {
    detail = "The readings that are here now will go."
    if not await dialog.confirm("Replace this survey?", detail, "Replace", is_destructive: true) {
      return
    }

    @saved.read_again()
  }

  save(next)
}

fn save(next: Survey) {
  if next == @survey { return }
  @history.record(@survey)
  store(next)
}

// The two slots share one notice of a failed save, so the one that counts goes last.
fn store(next: Survey) {
  @older.set(next)
  @saved.set(next)
}

pub fn step_back() {
  send_entry()
  @saved.read_again()
  var restored = copy @survey
  if @history.undo(edit restored) { store(restored) }
}

pub fn step_forward() {
  send_entry()
  @saved.read_again()
  var restored = copy @survey
  if @history.redo(edit restored) { store(restored) }
}
