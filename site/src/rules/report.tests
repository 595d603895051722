import ./examples { example_by }
import ./ground { Elevation }
import ./readings { Reading }
import ./sample
import ./survey { Method, Stake, Survey, Thousandths }

fn rows_of(survey: Survey) -> List<List<Text>> { csv.rows(as_csv(Working(survey)), ',') }

fn mm(cell: Str) -> Int {
  (Thousandths.read(cell) else panic("it isn't a figure")).units
}

test "the spreadsheet's contributions add up to its loss, whichever stakes are off" (
  switches: [Bool; 6],
) {
  var survey = sample.survey()
  survey.chosen_method = each(Method.nearest, Method.line)
  for row, is_on in switches { survey.stakes[row].is_on = is_on }
  rows = rows_of(survey)
  expect rows[rows.size - 8..].sum(band => mm(band[4])) == mm(rows[3][1])
}

test "with no answer, the spreadsheet's loss is empty" {
  expect rows_of(sample.blank(none))[3] == ["Loss (m w.e.)", ""]
}

test "a leaning stake is still said to lean when it's just outside the bands" {
  var survey = sample.survey()
  survey.stakes[3].elevation = 3210
  expect rows_of(survey)[14][6]
    == "Was leaning. S4 stands outside the bands, which run from 2400 to 3200 m."
}

test "a stake's remark has every doubt that the page shows" (
  readings: [Reading; 4],
  elevation: Elevation?,
  is_leaning: Bool,
) {
  stake = Stake { id: 1, name: "S1", elevation, readings, is_leaning }
  survey = Survey { ..sample.survey(), stakes: [stake] }
  remark = rows_of(survey)[11][6]
  expect remark.contains("Was leaning.") == is_leaning
  expect remark.contains(remarks.warning(Working(survey), stake) else "")
}

test "a remark names each day in the season that has an unmarked new length, and both ways out" {
  var survey = sample.survey()
  for visit in [0, 2, 3] { survey.stakes[5].readings[visit].fresh = 0.30 }
  expect rows_of(survey)[16][6]
    == "S6 is left out: it has a new length on 12 Jun and 20 Aug with no reset marked. "
      + "Mark the reset, or clear the new length."
}

test "the spreadsheet has the reading error, and a stake's remark names each forgiven reading" {
  var survey = sample.survey()
  survey.stakes[6].readings[1].found = 0.43
  expect rows_of(survey)[11..18].map(row => row[6]).filter(it => it.contains("short"))
    == ["1 cm short on 17 Jul."]
  expect rows_of(survey)[17][6] == "1 cm short on 17 Jul."

  survey.stakes[6].readings[1].found = 1.35
  survey.stakes[6].readings[3].found = 1.31
  expect rows_of(survey)[17][6]
    == "2 cm short on 20 Aug. "
      + "S7 is left out: it's 4 cm shorter on 24 Sep than on 17 Jul. Was it reset, or misread?"
  survey.reading_error = 4
  expect rows_of(survey)[8] == ["Reading error (cm)", "4"]
  expect rows_of(survey)[17][6] == "2 cm short on 20 Aug and 4 cm short on 24 Sep."
}

test "a stake's remark says which hole is held at zero" {
  var survey = sample.survey()
  survey.stakes[0].readings[3].found = 0.34
  expect rows_of(survey)[11][3] == "3.96"
  expect rows_of(survey)[11][6]
    == "1 cm short on 24 Sep. The lowering from 20 Aug to 24 Sep is held at zero."
}

// The rows from the loss to the first gap, for the sample with these stakes off.
fn summary(chosen_method: Method, off: [Int]) -> List<Text> {
  rows = rows_of(example_by(chosen_method, off)).map(cells => cells.join(","))
  rows[3..rows.find(",") else panic("a gap follows them")]
}

test "the spreadsheet has the method in use, both answers, the gradient and the warnings" {
  expect summary(:nearest, []) == [
    "Loss (m w.e.),2.610",
    "Method in use,Nearest stake",
    "Loss by the nearest stake (m w.e.),2.610",
    "Loss by the fitted line (m w.e.),2.564",
    "Gradient (m w.e. per 100 m),-0.585",
    "Reading error (cm),3",
  ]
  expect summary(:line, [4, 5, 7]) == [
    "Loss (m w.e.),2.323",
    "Method in use,Fitted line",
    "Loss by the nearest stake (m w.e.),3.395",
    "Loss by the fitted line (m w.e.),2.323",
    "Gradient (m w.e. per 100 m),-0.641",
    "Reading error (cm),3",
    "Warning,The bands run 550 m past the top stake, while the stakes span 210 m.",
  ]
}

test "without a line, its answer and gradient are empty, and the spreadsheet says why" {
  expect summary(:line, [1, 4, 5, 7]) == [
    "Loss (m w.e.),3.349",
    "Method in use,Nearest stake",
    "Loss by the nearest stake (m w.e.),3.349",
    "Loss by the fitted line (m w.e.),",
    "Gradient (m w.e. per 100 m),",
    "Reading error (cm),3",
    "Warning,The nearest stake is being used instead. A line needs stakes that span at least 100 m "
      + "of elevation, and those in use span 90 m.",
  ]
}
