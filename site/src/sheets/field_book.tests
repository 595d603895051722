import test_tabs { becomes_true, css, open_tab, wait }
import ../helpers { column, enter, messages, open_saved, shown_loss }
import ../rules/changes { Change }
import ../rules/examples { example_after }
import ../rules/readings { Reading }
import ../rules/sample

with test_tabs

test "a corrected length or elevation changes the answer" {
  tab = open_tab("/")
  enter(tab, "S4 on 24 Sep", "3.48")
  expect shown_loss(tab) == "2.459"
  enter(tab, "Elevation of S7", "3150")
  expect shown_loss(tab) == "2.523"
}

test "clearing a last reading is like switching the stake off, and not like a zero" {
  tab = open_tab("/")
  enter(tab, "S4 on 24 Sep", "")
  expect shown_loss(tab) == "2.431"
  enter(tab, "S4 on 24 Sep", "4.28")
  expect shown_loss(tab) == "2.610"
  tab.click("Use S4")
  expect shown_loss(tab) == "2.431"
}

test "a stake sits out while its reset is half entered, and then gives the same melt as before" {
  tab = open_tab("/")
  if each(true, false) {
    tab.click("Reset S4 on 20 Aug")
  } else {
    tab.click("More for S4")
    tab.click("Was reset on 20 Aug")
  }

  expect shown_loss(tab) == "2.431" and tab.value("S4 on 20 Aug, after the reset") == ""
  enter(tab, "S4 on 20 Aug, after the reset", "0.21")
  enter(tab, "S4 on 24 Sep", "1.28")
  expect shown_loss(tab) == "2.610"
}

test "a length that can't be one changes nothing" {
  tab = open_tab("/")
  tab.type("S4 on 24 Sep", each("428", "-1", "four"))
  tab.focus("S5 on 24 Sep")
  expect shown_loss(tab) == "2.610"
  expect tab.value("S4 on 24 Sep") == "4.28"
  expect tab.is_visible("That wasn't kept. Give the length in meters, from 0 to 20, such as 1.25.")
}

test "a stake can be added, read, renamed and removed" {
  tab = open_tab("/")
  tab.click("Add a stake")
  expect shown_loss(tab) == "2.610"
  enter(tab, "Elevation of S8", "2800")
  enter(tab, "S8 on 12 Jun", "0")
  enter(tab, "S8 on 24 Sep", "2")
  expect shown_loss(tab) == "2.499"
  enter(tab, "Name of S8", "S1")
  expect tab.is_visible("Another stake has that name.") and tab.value("Name of S8") == "S8"
  enter(tab, "Name of S8", "Icefall")
  tab.click("More for Icefall")
  tab.click("Remove Icefall")
  expect shown_loss(tab) == "2.610"
}

test "a new stake is left out until it's given an elevation" {
  tab = open_tab("/")
  tab.click("Add a stake")
  enter(tab, "S8 on 12 Jun", "0.40")
  enter(tab, "S8 on 24 Sep", "1.00")
  expect shown_loss(tab) == "2.610"
  expect tab.value("Elevation of S8") == ""
  expect tab.attribute("Elevation of S8", "placeholder") == "missing"
  expect column(tab, "lowering", 3)[7] == "0.60" and column(tab, "water", 4)[7] == "0.540"
  expect tab.is_visible("S8 is left out: it has no elevation.")
  expect tab.is_visible("S8 can't be ranked without an elevation.")
  expect not tab.texts(css("#ranking .tag")).has("S8") and not tab.is_visible("S8 on the profile")

  enter(tab, "Elevation of S8", "3150")
  expect shown_loss(tab) == "2.588"
  expect tab.texts(css("#ranking .tag")).has("S8") and tab.is_visible("S8 on the profile")
}

test "a cleared elevation is missing, through Undo and a reload, but 0 is sea level" {
  tab = open_tab("/")
  enter(tab, "Elevation of S4", "")
  expect shown_loss(tab) == "2.431"
  enter(tab, "Elevation of S4", "0")
  expect tab.is_visible("S4 stands outside the bands, which run from 2400 to 3200 m.")
  tab.click("Undo")
  expect tab.value("Elevation of S4") == ""
  tab.reload()
  expect shown_loss(tab) == "2.431" and tab.value("Elevation of S4") == ""
}

test "a stake that lacks both an elevation and a reading is warned of both" {
  tab = open_tab("/")
  enter(tab, "Elevation of S6", "")
  expect tab.is_visible("S6 is left out: it has no elevation, and it has no reading on 24 Sep.")
}

test "a new length stays in sight when its reset is unmarked, and leaves its stake out" {
  tab = open_tab("/")
  if each(true, false) {
    tab.click("Reset S2 on 17 Jul")
  } else {
    tab.click("More for S2")
    tab.click("Was reset on 17 Jul")
    tab.press("escape")
  }

  expect shown_loss(tab) == "2.603"
  expect tab.value("S2 on 17 Jul, after the reset") == "0.40"
  expect tab.is_visible(
    "S2 is left out: it has a new length on 17 Jul with no reset marked. "
      + "Mark the reset, or clear the new length."
  )
  tab.click("Reset S2 on 17 Jul")
  expect shown_loss(tab) == "2.610"

  tab.click("Reset S2 on 17 Jul")
  enter(tab, "S2 on 17 Jul, after the reset", "0")
  expect shown_loss(tab) == "2.603" and tab.value("S2 on 17 Jul, after the reset") == "0.00"
  enter(tab, "S2 on 17 Jul, after the reset", "")
  expect shown_loss(tab) == "2.440"
  expect tab.texts(css("#readings .caution")) == ["S6 is left out: it has no reading on 24 Sep."]
}

test "an unmarked new length on the last visit stays in sight, and counts for nothing" {
  tab = open_tab("/")
  tab.click("Reset S5 on 24 Sep")
  enter(tab, "S5 on 24 Sep, after the reset", "0.30")
  tab.click("Reset S5 on 24 Sep")
  expect tab.value("S5 on 24 Sep, after the reset") == "0.30" and shown_loss(tab) == "2.610"
  expect tab.texts(css("#readings .caution")) == ["S6 is left out: it has no reading on 24 Sep."]
}

test "every length in a saved survey is shown" {
  var kind = Reading { is_reset: each(true, false) }
  if each(true, false) { kind.found = 1.25 }
  if each(true, false) { kind.fresh = 0 }
  readings = List.filled(4, kind)
  var saved = sample.survey()
  saved.stakes = [Stake { id: 1, name: "S1", elevation: 2500, readings }]
  tab = open_saved(saved)
  for visit, reading in readings {
    name = "S1 on {format.visit(saved, visit)}"
    if reading.found is some(length) { expect tab.value(name) == length.text() }
    if reading.fresh is some(length) {
      expect tab.value("{name}, after the reset") == length.text()
    }
  }
}

test "the readings say that they scroll just when some are out of sight" {
  saved = example_after(List.filled_by(each(0, 1, 4), i => Change.add_visit(sample.day(8, 1 + i))))
  tab = open_saved(saved)
  for width in [1440, 390, 2560, 1024] {
    tab.resize(width, 900)
    wait(100ms)
    expect tab.is_visible("Scroll sideways to see all {saved.visits.size} visits")
      == tab.overflows_horizontally(css("#readings .ledger"))
  }
}

test "the readings' edge is shaded until they've been scrolled to their end" {
  tab = open_tab("/")
  tab.resize(390, 900)
  expect becomes_true(1s, () => tab.count(css(".has-more")) == 1)
  tab.scroll_by(css("#readings .ledger"), 1000.0, 0.0)
  expect becomes_true(1s, () => tab.count(css(".has-more")) == 0)
}

test "a stake's name loses the spaces at its ends" {
  tab = open_tab("/")
  enter(tab, "Name of S7", "Icefall ")
  expect tab.value("Name of Icefall") == "Icefall"
  enter(tab, "Name of Icefall", " Upper icef ")
  expect tab.value("Name of Upper icef") == "Upper icef"
}

test "a stake's name is refused with its reason, and leaves nothing to undo" {
  key = each("enter", "tab")
  tab = open_tab("/")
  for typed in ["Upper basin", "", "   ", " S5"] {
    tab.type("Name of S7", typed)
    tab.press(key)
    reason = if typed == " S5" {
      "Another stake has that name."
    } else {
      "A stake's name has 1 to 10 characters."
    }

    expect messages(tab) == [reason]
    expect tab.value("Name of S7") == "S7" and tab.is_disabled("Undo")
    tab.click(css(".toast button"))
  }
}
