import json
import test_tabs { BrowserTab, css, open_blank_tab, open_tab }
import ./helpers { shown_loss }
import ./rules/changes
import ./rules/sample
import ./rules/survey { Survey }

with test_tabs

fn open(saved: Survey, width: Int, height: Int) -> BrowserTab {
  tab = open_blank_tab()
  tab.store(:local, "survey", json.encode(saved))
  tab.resize(width, height)
  tab.visit("/")
  tab
}

// The example, with visits added on these months and days.
fn with_visits(days: [(Int, Int)]) -> Survey {
  var saved = sample.survey()
  for (month, day) in days {
    saved = changes.changed(saved, :add_visit(sample.day(month, day)))
  }

  saved
}

// What has the focus is wholly within its table's box, and beside its row's name, which shows too.
fn is_clear_of_names(tab: BrowserTab) -> Bool {
  focus = tab.bounding_box(css(":focus"))
  box = tab.bounding_box(css(".ledger:focus-within"))
  name = tab.bounding_box(css("tr:focus-within > :first-child"))
  is_in_name = tab.count(css("tr > :first-child :focus")) == 1
  box.x <= name.x
    and focus.x >= (if is_in_name { name.x } else { name.x + name.width })
    and focus.x + focus.width <= box.x + box.width
}

test "Tab into the next row brings its first fields out from behind the names" {
  set_time_limit(3m)
  (width, more) = each((1400, 0), (1280, 0), (1920, 8))
  tab = open(
    with_visits([(7, 1), (8, 1), (9, 1)] + List.filled_by(more, i => (9, 2 + i))),
    width,
    900,
  )
  tab.click("Elevation of S4")
  while not tab.is_focused("S5 on 1 Jul") {
    tab.press("tab")
    expect is_clear_of_names(tab)
  }

  for key in ["0", ".", "6", "3", "enter"] { tab.press(key) }
  expect tab.value("S5 on 12 Jun") == "0.36" and tab.value("S5 on 1 Jul") == "0.63"
  expect shown_loss(tab) == "2.610"
}

test "on a phone, Shift+Tab brings each length out from behind the names" {
  tab = open(sample.survey(), 390, 800)
  tab.click("S5 on 24 Sep")
  for field in ["S5 on 20 Aug", "S5 on 17 Jul", "S5 on 12 Jun", "Elevation of S5"] {
    tab.press("shift+tab")
    expect tab.is_focused(field) and is_clear_of_names(tab)
  }
}
