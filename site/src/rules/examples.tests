// The example survey as the tests edit it, for those of the rules and of the page alike.
import ./changes { Change }
import ./sample
import ./survey { Method, Survey }

// This fails with the first edit that's refused.
pub fn example_after(edits: [Change]) -> Survey {
  var edited = sample.survey()
  for change in edits { edited = changes.changed(edited, change) }

  edited
}

// The example with this method chosen, and these stakes switched off.
pub fn example_by(method: Method, off: [Int]) -> Survey {
  example_after([Change.choose_method(method)] + off.map(id => Change.switch_stake(id, false)))
}
