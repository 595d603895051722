import test_tabs { css, open_tab }
import ../helpers { column, enter, shown_loss }

with test_tabs

test "the working goes from each hole's lengths to lowering, and on to water" {
  tab = open_tab("/")
  holes = column(tab, "lowering", 2)
  expect holes[1] == "1.58 (2.13 − 0.55) + 2.72 (3.12 − 0.40)"
  expect holes[2] == "3.60 (3.90 − 0.30) across the gap on 20 Aug"
  expect holes[5] == "Unknown: it has no reading on 24 Sep"
  expect column(tab, "lowering", 3) == ["5.10", "4.30", "3.60", "3.80", "2.10", "—", "1.10"]
  expect column(tab, "water", 4) == ["4.590", "3.870", "3.240", "3.420", "1.890", "—", "0.990"]
}

test "the bars draw the water at nine tenths of the ice" {
  tab = open_tab("/")
  expect tab.attribute(css("#water tr:first-child .of-ice"), "style")?.contains("100%") == true
  expect tab.attribute(css("#water tr:first-child .of-water"), "style")?.contains("90%") == true
}

test "the density changes the water, and not the lowering" {
  tab = open_tab("/")
  enter(tab, "Ice density, kg/m³", "1000")
  expect column(tab, "water", 2)[0] == "5.10" and column(tab, "water", 4)[0] == "5.100"
  expect shown_loss(tab) == "2.900"
}

test "a reset that isn't marked is questioned, and never counted as new ice" {
  tab = open_tab("/")
  tab.click("Reset S1 on 20 Aug")
  expect column(tab, "lowering", 2)[0]
    == "Unknown: it has a new length on 20 Aug with no reset marked"
  enter(tab, "S1 on 20 Aug, after the reset", "")
  expect tab.is_visible(
    "S1 is left out: it's 289 cm shorter on 24 Sep than on 20 Aug. Was it reset, or misread?"
  )
  expect column(tab, "lowering", 3)[0] == "—"
  tab.click("Reset S1 on 20 Aug")
  enter(tab, "S1 on 20 Aug, after the reset", "0.35")
  expect column(tab, "lowering", 3)[0] == "5.10"
}

test "a warning names the side of a reset that's missing, and a stake that's off the glacier" {
  tab = open_tab("/")
  enter(tab, "S1 on 20 Aug", "")
  enter(tab, "S2 on 17 Jul, after the reset", "")
  enter(tab, "Elevation of S3", "265")
  expect tab.texts(css("#readings .caution")) == [
    "S1 is left out: it has no length before its reset on 20 Aug.",
    "S2 is left out: it has no length after its reset on 17 Jul.",
    "S3 stands outside the bands, which run from 2400 to 3200 m.",
    "S6 is left out: it has no reading on 24 Sep.",
  ]
}

test "the reading error is a whole number from 0 to 10, and anything else leaves it as it was" {
  tab = open_tab("/")
  expect tab.value("Reading error, cm") == "3"
  enter(tab, "Reading error, cm", "10")
  expect tab.value("Reading error, cm") == "10" and tab.count(css(".toast")) == 0
  enter(tab, "Reading error, cm", each("11", "-1", "−1", "2.5", ""))
  expect tab.is_visible(
    "That wasn't kept. Give the reading error in whole centimeters, from 0 to 10."
  )
  expect tab.value("Reading error, cm") == "10"
  tab.click("Undo")
  expect tab.value("Reading error, cm") == "3" and tab.is_disabled("Undo")
}
