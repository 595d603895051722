import ./ground { Elevation }
import ./readings { Reading }
import ./sample
import ./survey { Stake, Survey, Thousandths }

fn rows_of(survey: Survey) -> List<List<Text>> { csv.rows(as_csv(Working(survey)), ',') }

fn mm(cell: Str) -> Int {
  (Thousandths.read(cell) else panic("it isn't a figure")).units
}

test "the spreadsheet's contributions add up to its loss, whichever stakes are off" (
  switches: [Bool; 6],
) {
  var survey = sample.survey()
  for row, is_on in switches { survey.stakes[row].is_on = is_on }
  rows = rows_of(survey)
  expect rows[rows.size - 8..].sum(band => mm(band[4])) == mm(rows[3][1])
}

test "with no answer, the spreadsheet's loss is empty" {
  expect rows_of(sample.blank(none))[3] == ["Loss (m w.e.)", ""]
}

test "a leaning stake is still said to lean when it's just outside the bands" {
  var survey = sample.survey()
  survey.stakes[3].elevation = 3210
  expect rows_of(survey)[9][6]
    == "Was leaning. S4 stands outside the bands, which run from 2400 to 3200 m."
}

test "a stake's remark has every doubt that the page shows" (
  readings: [Reading; 4],
  elevation: Elevation?,
  is_leaning: Bool,
) {
  stake = Stake { id: 1, name: "S1", elevation, readings, is_leaning }
  survey = Survey { ..sample.survey(), stakes: [stake] }
  remark = rows_of(survey)[6][6]
  expect remark.contains("Was leaning.") == is_leaning
  expect remark.contains(remarks.warning(Working(survey), stake) else "")
}

test "a remark names each day in the season that has an unmarked new length, and both ways out" {
  var survey = sample.survey()
  for visit in [0, 2, 3] { survey.stakes[5].readings[visit].fresh = 0.30 }
  expect rows_of(survey)[11][6]
    == "S6 is left out: it has a new length on 12 Jun and 20 Aug with no reset marked. "
      + "Mark the reset, or clear the new length."
}
