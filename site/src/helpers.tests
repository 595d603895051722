import json
import test_tabs { BrowserTab, css, open_blank_tab, open_tab, wait }
import ./rules/sample
import ./rules/survey { Stake }

pub fn enter(tab: BrowserTab, field: Str, text: Str) {
  tab.type(field, text)
  tab.press("enter")
}

pub fn shown_loss(tab: BrowserTab) -> Text { tab.texts(css("#loss"))[0] }

// What each toast says, without its button.
pub fn messages(tab: BrowserTab) -> List<Text> {
  tab.texts(css(".toast")).map(text => text.replace(" ×", ""))
}

// The example, with the line chosen and these stakes switched off.
pub fn open_by_line(off: [Int]) -> BrowserTab {
  tab = open_tab("/")
  tab.click("Fitted line")
  for id in off { tab.click("Use S{id}") }

  tab
}

// A survey of 22 stakes with long names.
pub fn open_icefall(width: Int) -> BrowserTab {
  var crowded = sample.survey()
  crowded.stakes = List.filled_by(22, i => {
    Stake { ..crowded.stakes[2], id: i + 1, name: "Icefall {i + 1}", elevation: 2410 + 37 * i }
  })

  tab = open_blank_tab()
  tab.store(:local, "survey", json.encode(crowded))
  tab.resize(width, 900)
  tab.visit("/")
  wait(100ms)
  tab
}

// The cells in one column of a section's table, counting from 1.
pub fn column(tab: BrowserTab, section: Str, number: Int) -> List<Text> {
  tab.texts(css("#{section} tbody tr > :nth-child({number})"))
}
