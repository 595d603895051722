import test_tabs { BrowserTab, css, open_tab }
import ../helpers { column, enter, save_in_other_tab, shown_loss }
import ../rules/readings { Reading }
import ../rules/sample
import ../rules/survey { Stake, Survey }

with test_tabs

test "a later visit makes the season longer, for the stakes that are read on it" {
  tab = open_tab("/")
  tab.click("Visits")
  expect tab.is_disabled("Add visit")
  tab.type("Date of a new visit", "2026-10-08")
  tab.click("Add visit")
  tab.click("Close")
  expect tab.is_visible("At least one stake needs readings for the whole season.")
  enter(tab, "S6 on 8 Oct", "2.51")
  expect shown_loss(tab) == "1.800"
}

test "a visit moves with its readings, but not past another" {
  tab = open_tab("/")
  tab.click("Visits")
  tab.type("Date of visit 2", "2026-08-30")
  tab.click("Move visit 2")
  expect tab.is_visible("A visit has to stay between the ones before and after it.")
  tab.type("Date of visit 2", "2026-07-19")
  tab.click("Move visit 2")
  tab.click("Close")
  expect tab.value("S1 on 19 Jul") == "2.31"
}

test "the last visit can be removed, but not one in midseason that holds a reset" {
  tab = open_tab("/")
  tab.click("Visits")
  tab.click("Remove visit 2")
  expect tab.has_text(css(".toast"), "That visit holds a reset or a new length.")
  expect not tab.is_visible("Remove the visit")
  tab.click("Remove visit 4")
  tab.click("Remove the visit")
  tab.click("Close")
  expect column(tab, "lowering", 3) == ["3.96", "3.39", "—", "2.73", "1.71", "1.32", "0.89"]
}

test "a double click moves or removes just one visit" {
  tab = open_tab("/")
  tab.click("Visits")
  tab.type("Date of visit 1", "2026-06-10")
  tab.double_click("Move visit 1")
  expect tab.value("Date of visit 1") == "2026-06-10"
  tab.double_click("Remove visit 1")
  tab.click("Remove the visit")
  expect tab.value("Date of visit 1") == "2026-07-17"
  tab.type("Date of a new visit", "2026-06-10")
  tab.click("Add visit")
  tab.double_click("Remove visit 1")
  expect tab.value("Date of visit 1") == "2026-07-17" and not tab.is_visible("Remove the visit")
}

test "a visit that's given the wrong year can be told from the others" {
  tab = open_tab("/")
  tab.click("Visits")
  tab.type("Date of a new visit", "2027-08-20")
  tab.click("Add visit")
  tab.click("Close")
  expect column(tab, "lowering", 2)[0] == "Unknown: it has no reading on 20 Aug 2027"
}

test "removing a visit that holds lengths asks first, and is one step of Undo" {
  tab = open_tab("/")
  for button in ["Visits", "Remove visit 4"] { tab.click(button) }
  expect tab.is_visible("Remove the visit on 24 Sep?")
  expect tab.is_visible("6 lengths will go. S3 would be left out. S6 would no longer be left out.")
  for button in ["Cancel", "Close"] { tab.click(button) }
  expect shown_loss(tab) == "2.610" and tab.is_disabled("Undo")
  for button in ["Visits", "Remove visit 4", "Remove the visit", "Close"] { tab.click(button) }
  expect shown_loss(tab) == "2.056"
  tab.click("Undo")
  expect shown_loss(tab) == "2.610" and tab.is_disabled("Undo")
}

test "a visit with no lengths goes at once, but one length is enough to ask" {
  tab = open_tab("/")
  tab.click("Visits")
  tab.type("Date of a new visit", "2026-08-01")
  for button in ["Add visit", "Remove visit 3"] { tab.click(button) }
  expect not tab.is_visible("Remove the visit") and tab.value("Date of visit 3") == "2026-08-20"

  tab.type("Date of a new visit", "2026-08-01")
  for button in ["Add visit", "Close"] { tab.click(button) }
  enter(tab, "S5 on 1 Aug", "0.20")
  expect shown_loss(tab) == "2.787"
  for button in ["Visits", "Remove visit 3"] { tab.click(button) }
  expect tab.is_visible("1 length will go. S5 would no longer be left out.")
  for button in ["Remove the visit", "Close"] { tab.click(button) }
  expect shown_loss(tab) == "2.610"
}

// How many lengths the page shows, and whether it says that S1 is left out.
fn seen(tab: BrowserTab) -> (Int, Bool) {
  lengths = tab.count(css(".reading input:not(:placeholder-shown)"))
  (lengths, tab.has_text(css("#readings"), "S1 is left out"))
}

// Every reading that's short or not, with a new length or not, and marked as a reset or not.
fn odd_readings() -> List<Reading> {
  var readings = List<Reading>()
  for is_reset in [true, false] {
    for reading in [Reading { found: 0.50, is_reset }, Reading { found: 1.00, is_reset }] {
      readings += [reading, Reading { ..reading, fresh: 0.30 }]
    }
  }

  readings
}

fn expect_removal_as_asked(tab: BrowserTab, visit: Size, is_refused: Bool) {
  (had, was_out) = seen(tab)
  tab.click("Remove visit {visit + 1}")
  question = tab.texts(css("[role='alertdialog'] p")).join(" ")
  if question != "" { tab.click("Remove the visit") }

  (has, is_out) = seen(tab)
  expect (question != "") == (has < had) and (has == had) == is_refused
  if is_refused { return }
  expect question.starts_with("{had - has} length")
  expect question.contains("S1 would be left out") == (is_out and not was_out)
  expect question.contains("S1 would no longer be left out") == (was_out and not is_out)
}

// Opening the page is slow, so it stays open, and each survey comes to it as another tab's save.
test "a visit's removal does just what its question said, and takes no length unasked" {
  set_time_limit(3m)
  tab = open_tab("/")
  tab.click("Visits")

  // The odd reading goes with its visit, or else becomes the season's first or last.
  for (odd, removed) in [(0, 0), (1, 0), (1, 1), (2, 3), (3, 3)] {
    for reading in odd_readings() {
      var readings = List.filled(4, Reading { found: 1.00 })
      readings[odd] = reading
      stake = Stake { id: 1, name: "S1", elevation: 2500, readings }
      save_in_other_tab(tab, Survey { ..sample.survey(), stakes: [stake] })
      is_refused = removed == 1 and (reading.is_reset or reading.fresh is not none)
      expect_removal_as_asked(tab, removed, is_refused)
    }
  }
}

test "a midseason visit stays while it holds a new length, though its reset is unmarked" {
  tab = open_tab("/")
  tab.click("Reset S2 on 17 Jul")
  is_off = each(false, true)
  if is_off { tab.click("Use S2") }
  for button in ["Visits", "Remove visit 2"] { tab.click(button) }
  expect not tab.is_visible("Remove the visit")
  expect tab.has_text(css(".toast"), "That visit holds a reset or a new length.")
  tab.click("Close")
  expect tab.value("S2 on 17 Jul, after the reset") == "0.40" and shown_loss(tab) == "2.603"

  if is_off { tab.click("Use S2") }
  enter(tab, "S2 on 17 Jul, after the reset", "")
  for button in ["Visits", "Remove visit 2"] { tab.click(button) }
  expect tab.is_visible("7 lengths will go.")
  for button in ["Remove the visit", "Close"] { tab.click(button) }
  expect shown_loss(tab) == "2.440"
}

test "the first or the last visit can be removed with a new length in it" {
  (reading, length, visit, lengths, loss) =
    each(("S5 on 24 Sep", "0.30", 4, 7, "2.056"), ("S2 on 12 Jun", "0.55", 1, 8, "1.735"))
  tab = open_tab("/")
  tab.click("Reset {reading}")
  enter(tab, "{reading}, after the reset", length)
  for button in ["Reset {reading}", "Visits", "Remove visit {visit}"] { tab.click(button) }
  expect tab.has_text(css("[role='alertdialog']"), "{lengths} lengths will go.")
  for button in ["Remove the visit", "Close"] { tab.click(button) }
  expect shown_loss(tab) == loss
}
