// What removing a visit would do, for the surveyor to see before she agrees.
import ./changes
import ./format
import ./melt
import ./survey { Stake, StakeName, Survey }

// How many lengths would go, and the stakes that would start and stop being left out.
pub data Removal { lengths: Int, put_out: List<StakeName>, brought_in: List<StakeName> }

pub fn removal_of(survey: Survey, visit: Size) -> Removal {
  require visit < survey.visits.size and survey.visits.size > 2
  claim result.lengths
    == survey.stakes.count(it => it.readings[visit].found is not none)
      + survey.stakes.count(it => it.readings[visit].fresh is not none)

  spec error = survey.reading_error
  claim result.put_out
    == survey.stakes
      .filter(it => melt.is_usable(it, error) and not melt.is_usable(without(it, visit), error))
      .map(it => it.name)
  claim result.brought_in
    == survey.stakes
      .filter(it => not melt.is_usable(it, error) and melt.is_usable(without(it, visit), error))
      .map(it => it.name)

  var removal = Removal { lengths: 0, put_out: [], brought_in: [] }
  for stake in survey.stakes {
    reading = stake.readings[visit]
    removal.lengths += Int(reading.found is not none) + Int(reading.fresh is not none)
    is_out = melt.is_left_out(stake, survey.reading_error)
    would_be_out = melt.is_left_out(without(stake, visit), survey.reading_error)
    if would_be_out and not is_out { removal.put_out.push(stake.name) }
    if is_out and not would_be_out { removal.brought_in.push(stake.name) }
  }

  removal
}

fn without(stake: Stake, visit: Size) -> Stake {
  require visit < stake.readings.size

  Stake { ..stake, readings: stake.readings[..visit] + stake.readings[visit + 1..] }
}

// The stakes that the question judges are those that the edit then leaves.
pub proof fn foresees_the_edit(was: Survey, now: Survey, visit: Size, row: Size) {
  require changes.changed(was, :remove_visit(visit)) returns after and after == now
  require row < was.stakes.size
  claim row < now.stakes.size and now.stakes[row] == without(was.stakes[row], visit)
}

pub fn Removal.text(self) -> Text {
  var text = "{@lengths.with_noun("length", "lengths")} will go."
  if not @put_out.is_empty() { text += " {format.list(@put_out)} would be left out." }
  if not @brought_in.is_empty() {
    text += " {format.list(@brought_in)} would no longer be left out."
  }

  text
}
