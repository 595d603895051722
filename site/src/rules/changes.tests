import ./examples { example_after }
import ./melt
import ./sample
import ./working { Working }

fn loss_after(changes: [Change]) -> Int? { Working(example_after(changes)).balance?.loss_mm }

test "an empty stake or midseason visit, or a band with an area of 0, leaves the answer alone" {
  added: List<Change> = [
    :add_stake, :add_band(:foot), :add_band(:head), :add_visit(sample.day(8, 1)),
  ]
  expect loss_after(added + [Change.set_area(0, 0)]) is none
  expect loss_after(added + [Change.set_area(0, 0), :set_area(9, 0)]) == 2610
}

test "a season that's made longer has no answer until the stakes are read" {
  expect loss_after([:add_visit(sample.day(10, 9))]) is none
}

test "a band that's added or removed at the foot leaves the others where they are" {
  expect example_after([:add_band(:foot)]).bands.low(1) == 2400
  expect example_after([:add_band(:foot), :remove_band(:foot)]) == sample.survey()
  expect example_after([:set_foot(50), :add_band(:foot)]) fails Refusal.below_sea_level
  expect example_after(List.filled(8, Change.remove_band(:head))) fails Refusal.last_band
}

test "visits stay in order, and one that holds a reset stays in the season" {
  expect example_after([:add_visit(sample.day(7, 17))]) fails Refusal.date_taken
  expect example_after([:move_visit(0, sample.day(7, 17))]) fails Refusal.out_of_order
  expect example_after([:remove_visit(1)]) fails Refusal.holds_reset
  expect example_after(List.filled(3, Change.remove_visit(0))) fails Refusal.too_few_visits
}

test "no two stakes have one name" {
  expect example_after([:name_stake(1, " S2 ")]) fails Refusal.name_taken
  expect example_after([:name_stake(1, " ")]) fails Refusal.bad_name
  expect example_after([:name_stake(1, "Überhänge 2")]) fails Refusal.bad_name
  expect example_after([:name_stake(1, " Überhänge2 ")]).stakes[0].name == "Überhänge2"
  expect example_after([:name_stake(1, "S8"), :add_stake]).stakes[7].name == "S9"
}

test "dropping a midseason visit never changes what a stake says" (readings: [Reading; 4]) {
  var before = sample.survey()
  before.stakes = [Stake { id: 1, name: "S1", elevation: 2500, readings }]
  [point] = melt.points_in_use(before) else return
  shortened = changed(before, :remove_visit(each(1, 2))) catch :holds_reset { return }
  expect melt.points_in_use(shortened) == [point]
}

test "any run of edits leaves a survey that can be worked out" (changes: List<Change>) {
  var edited = sample.survey()
  for change in changes {
    edited = changed(edited, change) catch _ { continue }
  }

  has_answer = not melt.points_in_use(edited).is_empty()
    and edited.bands.total_area() is some(area)
    and area > 0
  expect (Working(edited).balance is not none) == has_answer
}

test "a stake can be added whatever ids an opened file brought" {
  var opened = sample.survey()
  opened.stakes[0].id = each(999_999_999, Int.max_value(), Int.min_value())
  expect changed(opened, :add_stake).stakes[7].name == "S8"
}
