import ./examples { example_after, example_by }
import ./sample

fn said(figure: Figure) -> Text? {
  explain(Working(sample.survey()), figure).map(it => "{it.sum} = {it.value} {it.unit}")
}

expect said(:leg(1, 1)) == "1.49 − 0.35 = 1.14 m of ice"
expect said(:lowering(1)) == "(4.38 − 0.42) + (1.49 − 0.35) = 5.10 m of ice"
expect said(:water(3)) == "3.60 m of ice × 900 ÷ 1000 = 3.240 m w.e."
expect said(:ground(4)) == "The area from 2705 to 2815 m = 21.0% of the glacier"
expect said(:band_loss(5)) == "60/100 × 1.890 (S5) + 40/100 × 0.990 (S7) = 1.530 m w.e."
expect said(:share(5)) == "0.770 ÷ 5.000 km² = 15.4% of the glacier"
expect said(:contribution(5)) == "1.530 × 0.770 ÷ 5.000 km² = 0.236 m w.e."

expect said(:contribution(7))
  == "0.990 × 0.250 ÷ 5.000 km² = 0.049 m w.e., rounded the other way so that the bands add up"

expect said(:loss) == "0.294 + 0.395 + 0.484 + 0.655 + 0.394 + 0.236 + 0.103 + 0.049 = 2.610 m w.e."
expect said(:volume) == "2.610 m × 5.000 km² = 13.05 million m³"
expect said(:loss_without(7)) == "The mean with its ground given to S5 = 2.804 m w.e."
expect said(:shift(4)) == "2.431 with S3 and S5 standing in − 2.610 = −0.179 m w.e."

test "a figure that the working doesn't have is never made up" {
  missing: List<Figure> = [
    :lowering(6), :water(6), :ground(6), :shift(6), :misfit(6), :leg(3, 1), :water(99),
    :contribution(8),
  ]
  for figure in missing { expect said(figure) is none }
}

test "a stake far below the glacier stands in for nobody, and nobody stands in for it" {
  slipped = Working(example_after([:set_elevation(3, 265)]))
  expect explain(slipped, :loss_without(1))?.sum == "The mean with its ground given to S2"
  expect explain(slipped, :loss_without(3))?.sum == "The same mean, since it covers no ground"
  expect explain(slipped, :shift(3))?.sum == "2.674 without it − 2.674"
  for figure in [Figure.loss, :loss_all_on, :loss_without(1), :shift(1), :shift(3)] {
    expect not trace.behind(slipped, figure).has(:found(3, 0))
  }
}

// At 2400–2600 m, S1 has 100 m. S2 and S3 share the rest, with the mean of 3.943 and 3.301.
test "the sums follow the density, the bands' height and a shared elevation" {
  var survey = sample.survey()
  survey.density = 917
  survey.bands.height = 200
  survey.stakes[2].elevation = 2560
  working = Working(survey)
  expect explain(working, :water(3))?.sum == "3.60 m of ice × 917 ÷ 1000"
  expect explain(working, :ground(3))?.sum == "The area from 2500 to 2660 m ÷ 2 stakes"
  expect explain(working, :band_loss(0))?.sum
    == "100/200 × 4.677 (S1) + 100/200 × 3.622 (mean of S2 and S3)"
  expect explain(working, :band_loss(0))?.value == "4.150"
}

test "with one stake on, there's no figure for the loss without it" {
  working = Working(example_by(:nearest, [1, 2, 3, 4, 5, 6]))
  expect explain(working, :loss_without(7)) is none and explain(working, :shift(7)) is none
  expect explain(working, :shift_from_all_on)?.sum == "0.990 now − 2.610 with every stake on"
}

fn said_by_line(off: [Int], figure: Figure) -> Text? {
  explain(Working(example_by(:line, off)), figure).map(it => "{it.sum} = {it.value}")
}

test "the gradient and the other method's answer have their sums" {
  expect said(:gradient)
    == "100 × Σ(Δheight × Δwater) ÷ Σ(Δheight²), from the means of 6 stakes: "
      + "100 × −1414.200 ÷ 241883.3 = −0.585 m w.e. per 100 m"
  expect explain(Working(sample.survey()), :other_loss)?.title == "The loss by the fitted line"
  expect said(:other_loss) == said_by_line([], :loss).map(it => "{it} m w.e.")
  expect explain(Working(example_by(:line, [])), :other_loss)?.title
    == "The loss by the nearest stake"
  expect said(:loss) == said_by_line([], :other_loss).map(it => "{it} m w.e.")
}

test "by the line, each sum speaks of the line, and no stake has ground" {
  expect said_by_line([], :band_loss(0))
    == "The line at the band's middle: 3.0000 − 0.584662 × (2450 − 2721.667) ÷ 100 = 4.588"
  expect said_by_line([1, 2, 3, 7], :band_loss(6))
    == "The line at the band's middle: 2.6550 − 1.390909 × (3050 − 2815.000) ÷ 100 is −0.614, "
      + "held at zero = 0.000"
  expect said_by_line([], :loss_without(4))
    == "The mean from the line through the other 5 stakes = 2.425"
  expect said_by_line([], :shift(4)) == "2.425 with the line fitted to the rest − 2.564 = −0.139"
  expect said_by_line([4], :loss_all_on)
    == "The mean from the line through all 6 stakes that have an elevation and a whole season = 2.564"
  expect said_by_line([], :ground(4)) is none
}

test "a sum says so where too few stakes are left for a line" {
  expect said_by_line([4, 5, 7], :loss_without(1))
    == "The mean by the nearest stake, since the rest can't make a line = 3.349"
  expect said_by_line([4, 5, 7], :shift(1))
    == "3.349 by the nearest stake (the rest can't make a line) − 2.323 = +1.026"
  two_on = [1, 4, 5, 7]
  expect said_by_line(two_on, :shift(2)) == "3.240 with S3 standing in − 3.349 = −0.109"
  expect said_by_line(two_on, :band_loss(0)) == "100/100 × 3.870 (S2) = 3.870"
  expect said_by_line(two_on, :shift_from_all_on)
    == "3.349 now by the nearest stake − 2.564 by the line with every stake on = +0.785"
  expect said_by_line(two_on, :gradient) is none and said_by_line(two_on, :other_loss) is none
}
