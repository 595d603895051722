import test_tabs { BrowserTab, open_tab }
import ./helpers {
  enter, last_download, open_by_line, open_file, open_stored, shown_loss, spreadsheet_rows,
}
import ./rules/readings { Reading }
import ./rules/sample

with test_tabs

// Saves the survey to a file, and opens that in another browser.
fn sent_to_colleague(tab: BrowserTab) -> BrowserTab {
  tab.click("Survey")
  tab.click("Save the survey to a file")
  other = open_tab("/", browser: "colleague")
  open_file(other, last_download(tab))
  other
}

test "the spreadsheet has the page's figures, and leaves unknown ones empty" {
  tab = open_tab("/")
  tab.click("Use S4")
  rows = spreadsheet_rows(tab)
  expect rows.has("Loss (m w.e.),2.431")
  expect rows.has("S4,2760,off,3.80,3.420,-0.179,Was leaning.,0.779")
  expect rows.has("S6,2960,on,,,,S6 is left out: it has no reading on 24 Sep.,")
  expect rows.has("2900–3000 m,0.770,estimated,1.530,0.236,")
}

test "the spreadsheet marks the bands that are held at zero" {
  rows = spreadsheet_rows(open_by_line([1, 2, 3, 7]))
  expect rows[rows.size - 3..] == [
    "2900–3000 m,0.770,estimated, one side,0.777,0.120,",
    "3000–3100 m,0.520,estimated, one side,0.000,0.000,held at zero",
    "3100–3200 m,0.250,estimated, one side,0.000,0.000,held at zero",
  ]
}

test "while an area is missing, the spreadsheet has the gradient but neither answer" {
  tab = open_by_line([])
  enter(tab, "Area of 2400–2500 m", "")
  expect spreadsheet_rows(tab)[3..8] == [
    "Loss (m w.e.),",
    "Method in use,Fitted line",
    "Loss by the nearest stake (m w.e.),",
    "Loss by the fitted line (m w.e.),",
    "Gradient (m w.e. per 100 m),-0.585",
  ]
}

test "a saved survey opens in another browser" {
  tab = open_tab("/")
  tab.click("Use S4")
  expect shown_loss(sent_to_colleague(tab)) == "2.431"
}

test "a saved survey keeps its method" {
  expect shown_loss(sent_to_colleague(open_by_line([]))) == "2.564"
}

test "a saved survey keeps its reading error" {
  tab = open_tab("/")
  enter(tab, "S7 on 17 Jul", "0.40")
  enter(tab, "Reading error, cm", "4")
  other = sent_to_colleague(tab)
  expect other.value("Reading error, cm") == "4" and shown_loss(other) == "2.610"
}

test "a missing elevation is blank in the spreadsheet, and stays missing in a file" {
  tab = open_tab("/")
  enter(tab, "Elevation of S4", "")
  expect spreadsheet_rows(tab)
    .has("S4,,on,3.80,3.420,,Was leaning. S4 is left out: it has no elevation.,")
  other = sent_to_colleague(tab)
  expect shown_loss(other) == "2.431" and other.value("Elevation of S4") == ""
}

test "a missing area is blank in the spreadsheet, and stays missing in a file" {
  tab = open_tab("/")
  enter(tab, "Area of 2400–2500 m", "")
  enter(tab, "Area of 2500–2600 m", "0")
  rows = spreadsheet_rows(tab)
  expect rows.has("Loss (m w.e.),") and rows.has("S1,2440,on,5.10,4.590,,,-0.112")
  expect rows.has("2400–2500 m,,measured,4.590,,")
    and rows.has("2500–2600 m,0.000,measured,3.870,,")
  other = sent_to_colleague(tab)
  expect other.value("Area of 2400–2500 m") == "" and other.value("Area of 2500–2600 m") == "0.000"
  expect shown_loss(other) == "No answer yet"
}

test "a survey that was saved when no elevation or area could be missing keeps its zeros" {
  earlier = `{"stet_version":2,"glacier":"Old","density":900,"visits":["2026-06-16","2026-09-24"],`
    + `"stakes":[{"id":1,"name":"S1","elevation":0,"readings":[{"found":0.50,"is_reset":false},`
    + `{"found":2.50,"is_reset":false}],"is_on":true,"is_leaning":false}],`
    + `"bands":{"foot":0,"height":100,"areas":[1.000,0.000]}}`
  tab = open_stored(:unsent, earlier)
  expect tab.value("Elevation of S1") == "0" and tab.value("Area of 100–200 m") == "0.000"
  expect shown_loss(tab) == "1.800"
}

test "a file whose readings don't match its visits is refused" {
  tab = open_tab("/")
  damaged = json.encode(sample.survey()).replace(`"2026-07-17",`, "")
  open_file(tab, damaged)
  expect tab.is_visible("That isn't a survey that this page saved.")
  expect shown_loss(tab) == "2.610"
}

test "a file is refused if a stake's name is empty, too long, padded or another stake's" {
  tab = open_tab("/")
  name = each("", "Eleven long", "S1 ", "S1")
  damaged = json.encode(sample.survey()).replace(`"S2"`, "\"{name}\"")
  open_file(tab, damaged)
  expect tab.is_visible("That isn't a survey that this page saved.")
  expect tab.value("Name of S2") == "S2"
}

test "a survey that the first version saved with a name twice still opens, from a file or the browser" {
  older = json.encode(sample.survey()).replace(`"stet_version":2,`, "").replace(`"S2"`, `"S1"`)
  is_file = each(false, true)
  tab = if is_file { open_tab("/") } else { open_stored(:local, older) }
  if is_file { open_file(tab, older) }
  expect shown_loss(tab) == "2.610" and tab.value("S1~2 on 17 Jul, after the reset") == "0.40"
}

test "a small file with thousands of bands is refused, before it can replace the survey" {
  var huge = sample.survey()
  huge.bands.areas = List.filled(3000, huge.bands.areas[0])
  tab = open_tab("/")
  tab.click("Use S4")
  open_file(tab, json.encode(huge))
  expect tab.is_visible("A survey can have up to 100 stakes, 200 visits and 300 bands.")
  expect shown_loss(tab) == "2.431"
}

test "the largest survey can't grow, and its file is accepted" {
  set_time_limit(3m)
  var largest = sample.survey()
  for day in 1..=196 {
    largest = changes.changed(
      largest,
      :add_visit(sample.day(9, 24).plus_days(day) else panic("that's a date")),
    )
  }

  for _ in 8..300 { largest = changes.changed(largest, :add_band(:head)) }
  for _ in 7..100 { largest = changes.changed(largest, :add_stake) }
  for row in 0..100 {
    largest.stakes[row].readings = List.filled(200, Reading { found: 19.99, fresh: 19.99 })
  }

  expect changes.changed(largest, :add_visit(sample.day(1, 1))) fails Refusal.too_large
  expect changes.changed(largest, :add_band(:foot)) fails Refusal.too_large
  expect changes.changed(largest, :add_stake) fails Refusal.too_large

  tab = open_tab("/")
  tab.click("Use S4")
  open_file(tab, json.encode(largest))
  expect tab.is_visible("Replace this survey?")
}
