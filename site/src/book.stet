// The field book that's open, the working that follows from it, and all that a control can ask of
// it. A new control calls `change`, and a new field is a `TextField`. Neither needs anything more.
import ./questions
import ./store
import ./typing
import ./rules/changes { Change }
import ./rules/survey { Stake, Survey }
import ./rules/working { Working }

pub live survey = store.survey
pub live worked = Working(@survey)
pub live is_unreadable = store.is_unreadable
pub live can_undo = store.can_undo or typing.is_waiting
pub live can_redo = store.can_redo

// Returns false if the edit was refused, after saying why. A visit's removal may ask first, so its
// outcome isn't known yet.
pub fn change(wanted: Change) -> ignorable Bool { carry_out(:edit(wanted)) }

pub fn switch(stake: Stake) { change(:switch_stake(stake.id, not stake.is_on)) }
pub fn step_back() { carry_out(:undo) }
pub fn step_forward() { carry_out(:redo) }

pub fn replace_with(next: Survey) {
  proved require next.fits_page()

  carry_out(:replace(next))
}

type Request = edit(Change) | replace(Survey) | undo | redo

// Every request takes these three steps, in this order.
fn carry_out(request: Request) -> ignorable Bool {
  proved require if request is :replace(next) { next.fits_page() }

  // 1. An edit is refused if another tab has moved what it names. This has to be judged before the
  // entry is sent, since that reads the survey again, and may change the layout itself.
  if request is :edit(_) and not store.catch_up() { return false }

  // 2. What she typed before the press counts first, as its own step of Undo.
  typing.send_entry()

  // 3. The request acts on the survey as the entry left it.
  match request {
    :edit(:remove_visit(visit)) => questions.remove_visit(visit)
    :edit(wanted) => return store.apply(wanted)
    :replace(next) => questions.replace_with(next)
    :undo => store.step_back()
    :redo => store.step_forward()
  }

  true
}
