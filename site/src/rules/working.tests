import ./sample

fn shifts(survey: Survey) -> List<(Int, Int?)> {
  Working(survey).ranking.map(it => (it.stake, it.shift_mm()))
}

test "the sample's stakes are ranked by the size of their shift" {
  expect shifts(sample.survey()) == [
    (7, some(194)), (4, some(-179)), (5, some(177)), (3, some(64)), (1, some(-46)), (2, some(-7)),
  ]
}

test "the ranking follows the line once that's chosen" {
  expect shifts(Survey { ..sample.survey(), chosen_method: :line })
    == [(4, some(-139)), (5, some(70)), (7, some(63)), (3, some(32)), (2, some(12)), (1, some(9))]
}

test "a stake's shift is just what switching it does to the answer" (switches: [Bool; 7]) {
  var survey = sample.survey()
  survey.chosen_method = each(Method.nearest, Method.line)
  for i, is_on in switches { survey.stakes[i].is_on = is_on }

  for influence in Working(survey).ranking {
    var switched = copy survey
    switched.stakes[influence.stake - 1].is_on = true
    expect Working(switched).balance?.loss_mm == influence.with_mm
    switched.stakes[influence.stake - 1].is_on = false
    expect Working(switched).balance?.loss_mm == influence.without_mm
  }
}
