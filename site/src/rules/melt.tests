import ./sample

test "the sample's stakes give their water, apart from the one that wasn't found" {
  expect points_in_use(sample.survey()).map(point => (point.id, point.water_mm))
    == [(1, 4590), (2, 3870), (3, 3240), (4, 3420), (5, 1890), (7, 990)]
}

test "a stake that's off is left out, and the density scales the rest" {
  var survey = sample.survey()
  survey.density = 917
  survey.stakes[0].is_on = false
  expect points_in_use(survey)[0] == Point { id: 2, elevation: 2560, water_mm: 3943 }
}
