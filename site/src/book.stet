// The field book that's open, and the working that follows from it.
import widgets/toasts
import ./rules/changes { Change }
import ./rules/sample
import ./rules/working { Working }

pub var survey = sample.survey()
pub live worked = Working(@survey)

// Returns false if the edit was refused, after saying why.
pub fn change(wanted: Change) -> ignorable Bool {
  @survey = changes.changed(@survey, wanted) catch refusal {
    toasts.show(refusal.message, kind: :warning)
    return false
  }

  true
}
