import ./changes
import ./sample

fn lengths_behind(figure: Figure) -> Set<Figure> {
  var lengths = Set<Figure>()
  for source in behind(Working(sample.survey()), figure) {
    if source is :found(_, _) | :fresh(_, _) { lengths.add(source) }
  }

  lengths
}

test "a lowering rests on both ends of each hole, and not on the readings between" {
  expect lengths_behind(:lowering(1))
    == Set.of([Figure.found(1, 0), :found(1, 2), :fresh(1, 2), :found(1, 3)])
}

test "an estimated band rests on its neighbors, and not on the stake that was lost in it" {
  expect lengths_behind(:contribution(5))
    == Set.of([Figure.found(5, 0), :found(5, 3), :found(7, 0), :found(7, 3)])
}

test "a stake's stand-ins are the nearest ones in use" {
  expect [1, 4, 5, 7].map(
    id => stand_ins(Working(sample.survey()), id).map(it => "S{it}").join(" ")
  ) == ["S2", "S3 S5", "S4 S7", "S5"]
}

test "a reading is behind a band just if changing it changes that band" {
  before = Working(sample.survey())
  stake = before.survey.stakes[each(0..7)]
  visit = each(0..4)
  found = stake.readings[visit].found else return
  after = Working(changes.changed(before.survey, :set_found(stake.id, visit, found + 0.10)))
  for band in 0..8 {
    has_moved = before.balance.map(it => it.bands[band].loss_mm)
      != after.balance.map(it => it.bands[band].loss_mm)
    expect behind(before, :band_loss(band)).has(:found(stake.id, visit)) == has_moved
  }
}
