import test_tabs { css, open_tab }
import ./helpers { enter, shown_loss }

with test_tabs

test "a press counts after typing, though the entry brings a card back above the readings" {
  tab = open_tab("/")
  tab.resize(1400, 900)
  enter(tab, "S4 on 24 Sep", "")
  tab.type("S4 on 24 Sep", "4.28")
  if each(true, false) {
    tab.click("Use S4")
    expect not tab.is_checked("Use S4") and shown_loss(tab) == "2.431"
    tab.click("Undo")
  } else {
    tab.click("Add a stake")
    expect tab.count(css("#readings tbody tr")) == 8 and tab.is_visible("Name of S8")
  }

  expect tab.is_checked("Use S4") and tab.value("S4 on 24 Sep") == "4.28"
  expect shown_loss(tab) == "2.610"
}

test "a press on a drill marks its own reset, though the entry takes a card away" {
  tab = open_tab("/")
  tab.resize(1400, 900)
  tab.type("S4 on 24 Sep", "1.40")
  tab.click("Reset S4 on 20 Aug")
  expect tab.value("S4 on 24 Sep") == "1.40" and shown_loss(tab) == "2.431"
  expect tab.attribute("Reset S4 on 20 Aug", "aria-pressed") == "true"
  expect tab.count(css(".drill[aria-pressed='true']")) == 3
  enter(tab, "S4 on 20 Aug, after the reset", "0.33")
  expect shown_loss(tab) == "2.610"
}
