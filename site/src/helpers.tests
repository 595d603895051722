import csv
import json
import test_tabs { BrowserTab, TabStorageArea, css, open_blank_tab, open_tab, wait }
import ./rules/sample
import ./rules/survey { Stake, Survey }

pub fn enter(tab: BrowserTab, field: Str, text: Str) {
  tab.type(field, text)
  tab.press("enter")
}

pub fn shown_loss(tab: BrowserTab) -> Text { tab.texts(css("#loss"))[0] }

// What each toast says, without its button.
pub fn messages(tab: BrowserTab) -> List<Text> {
  tab.texts(css(".toast")).map(text => text.replace(" ×", ""))
}

// Opens the page on what's in the browser's storage. Earlier builds saved in `:local` alone.
pub fn open_stored(
  area: TabStorageArea,
  text: Str,
  window: (Int, Int) = (1280, 800),
) -> BrowserTab {
  tab = open_blank_tab()
  tab.resize(window.0, window.1)
  if area == :unsent { tab.visit("/") }  // A test can reach that area only once the page is open.
  tab.store(area, "survey", text)
  tab.visit("/")
  tab
}

pub fn open_saved(saved: Survey, window: (Int, Int) = (1280, 800)) -> BrowserTab {
  open_stored(:local, json.encode(saved), window: window)
}

pub fn open_file(tab: BrowserTab, text: Str) {
  tab.add_file("survey.json", "application/json", text.bytes)
  tab.drop_files("Open", ["survey.json"])
}

// If this tab doesn't hear of the save, it goes on showing the survey that it had.
pub fn save_in_other_tab(tab: BrowserTab, theirs: Survey, is_heard: Bool = true) {
  tab.store(:unsent, "survey", json.encode(theirs), is_heard: is_heard)
}

pub fn has_saved(tab: BrowserTab, expected: Survey) -> Bool {
  tab.stored(:unsent, "survey") == json.encode(expected)
}

// The example, with the line chosen and these stakes switched off.
pub fn open_by_line(off: [Int]) -> BrowserTab {
  tab = open_tab("/")
  tab.click("Fitted line")
  for id in off { tab.click("Use S{id}") }

  tab
}

// A survey of 22 stakes with long names.
pub fn open_icefall(width: Int) -> BrowserTab {
  var crowded = sample.survey()
  crowded.stakes = List.filled_by(22, i => {
    Stake { ..crowded.stakes[2], id: i + 1, name: "Icefall {i + 1}", elevation: 2410 + 37 * i }
  })

  tab = open_saved(crowded, window: (width, 900))
  wait(100ms)
  tab
}

// The cells in one column of a section's table, counting from 1.
pub fn column(tab: BrowserTab, section: Str, number: Int) -> List<Text> {
  tab.texts(css("#{section} tbody tr > :nth-child({number})"))
}

pub fn spreadsheet_rows(tab: BrowserTab) -> List<Text> {
  tab.click("Survey")
  tab.click("Download the working as CSV")
  csv.rows(last_download(tab), ',').map(cells => cells.join(","))
}

pub fn last_download(tab: BrowserTab) -> Text {
  tab.downloads().last()?.body.utf8_lossy() else panic("nothing was downloaded")
}
