// The field book that's open, and the working that follows from it.
import ./rules/sample
import ./rules/working { Working }

pub var survey = sample.survey()
pub live worked = Working(@survey)

pub fn switch_stake(id: Int, is_on: Bool) {
  at = @survey.stakes.find_where(stake => stake.id == id) else return
  @survey.stakes[at].is_on = is_on
}
