import test_tabs { BrowserTab, css, open_blank_tab, open_tab }
import ./helpers { enter, has_saved, messages, save_in_other_tab, shown_loss, spreadsheet_rows }
import ./rules/changes { Change }
import ./rules/examples { example_after }
import ./rules/sample

with test_tabs

test "a press counts after typing, though the entry brings a card back above the readings" {
  tab = open_tab("/")
  tab.resize(1400, 900)
  enter(tab, "S4 on 24 Sep", "")
  tab.type("S4 on 24 Sep", "4.28")
  if each(true, false) {
    tab.click("Use S4")
    expect not tab.is_checked("Use S4") and shown_loss(tab) == "2.431"
    tab.click("Undo")
  } else {
    tab.click("Add a stake")
    expect tab.count(css("#readings tbody tr")) == 8 and tab.is_visible("Name of S8")
  }

  expect tab.is_checked("Use S4") and tab.value("S4 on 24 Sep") == "4.28"
  expect shown_loss(tab) == "2.610"
}

test "a press on a drill marks its own reset, though the entry takes a card away" {
  tab = open_tab("/")
  tab.resize(1400, 900)
  tab.type("S4 on 24 Sep", "1.40")
  tab.click("Reset S4 on 20 Aug")
  expect tab.value("S4 on 24 Sep") == "1.40" and shown_loss(tab) == "2.431"
  expect tab.attribute("Reset S4 on 20 Aug", "aria-pressed") == "true"
  expect tab.count(css(".drill[aria-pressed='true']")) == 3
  enter(tab, "S4 on 20 Aug, after the reset", "0.33")
  expect shown_loss(tab) == "2.610"
}

test "a press on the profile lands, even as it sends an entry that moves what was pressed" {
  (field, text) = each(("Area of 2600–2700 m", "7.000"), ("Elevation of S2", "2700"))
  tab = open_tab("/")
  tab.type(field, text)
  if each(true, false) {
    tab.click("S2 on the profile")
    expect not tab.is_checked("Use S2")
  } else {
    tab.click(css(".bar[data-band='1']"))
    tab.hover(css("h1"))  // Another bar may now be under the pointer, and a touch outranks a pin.
    expect tab.count(css(".pinned")) == 1 and tab.count(css(".bar.lit[data-band='1']")) == 1
  }

  expect not tab.is_focused(field) and tab.value(field) == text
  expect tab.texts(css("#loss")) != ["2.610"]
}

test "a press on a dot lands, even as it sends an entry that moves the dot" {
  tab = open_tab("/")
  tab.type("Elevation of S2", "2700")
  tab.click("S2 on the plot")
  expect not tab.is_checked("Use S2") and tab.value("Elevation of S2") == "2700"
}

// A field, what's typed in it, and the edit that this makes.
data Typing { field: Text, text: Text, change: Change }

// These take cards, rows and dots away, widen the names, and move the profile's shapes.
const typings = [
  Typing { field: "S4 on 24 Sep", text: "1.40", change: :set_found(4, 3, 1.40) },
  Typing { field: "Name of S7", text: "Upper icef", change: :name_stake(7, "Upper icef") },
  Typing { field: "Area of 2400–2500 m", text: "", change: :set_area(0, none) },
]

const edits: List<(Text, Change)> = [
  ("Use S5", :switch_stake(5, false)),
  ("Reset S3 on 17 Jul", :mark_reset(3, 1, true)),
  ("Add a stake", :add_stake),
  ("Switch S4 off", :switch_stake(4, false)),
  ("S4 in the ranking", :switch_stake(4, false)),
  ("S4 on the profile", :switch_stake(4, false)),
  ("S4 on the plot", :switch_stake(4, false)),
  ("Fitted line", :choose_method(:line)),
]

fn open_wide() -> BrowserTab {
  tab = open_blank_tab()
  tab.add_touch_screen()
  tab.set_reduced_motion(true)
  tab.resize(1400, 900)
  tab.visit("/")
  tab
}

fn press_by(tab: BrowserTab, is_finger: Bool, control: Str) {
  if is_finger { tab.tap(control) } else { tab.click(control) }
}

test "whatever an entry moves or takes away, it counts, and then the press does, once" {
  set_time_limit(3m)
  (typing, is_finger) = (typings[each(0..typings.size)], each(false, true))
  entered = example_after([typing.change])
  tab = open_wide()
  for (control, change) in edits {
    tab.type(typing.field, typing.text)
    press_by(tab, is_finger, control)
    expect has_saved(tab, example_after([typing.change, change]))
    tab.click("Undo")
    expect has_saved(tab, entered)
    tab.click("Undo")
    expect has_saved(tab, sample.survey()) and tab.is_disabled("Undo")
  }
}

test "a press that makes no edit counts after typing too" {
  set_time_limit(3m)
  is_finger = each(false, true)
  tab = open_wide()
  for (control, outcome) in [
    ("Visits", css("dialog[open]")),
    ("More for S5", css("[role='menu']")),
    ("Bands", css(".layout")),
    ("S5 on 17 Jul", css("[aria-label='S5 on 17 Jul']:focus")),
    (css("#water .figure", text: "1.890"), css(".pinned")),
  ] {
    tab.type("S4 on 24 Sep", "1.40")
    expect not tab.is_visible(outcome)
    press_by(tab, is_finger, control)
    expect tab.is_visible(outcome) and shown_loss(tab) == "2.431"
    tab.press("escape")
    tab.click("Undo")
  }
}

test "an entry stays in its field during a press, and counts though the press is dragged away" {
  tab = open_wide()
  tab.type("S4 on 24 Sep", "1.40")
  tab.hover("Use S5")
  tab.pointer_down()
  expect tab.value("S4 on 24 Sep") == "1.40"
  tab.point_at(css("h1"), 5.0, 5.0)
  tab.pointer_up()
  expect shown_loss(tab) == "2.431" and tab.is_checked("Use S5")
}

test "a double click after typing stays on the field where it began" {
  tab = open_wide()
  tab.type("S4 on 24 Sep", "1.40")
  tab.double_click("S5 on 17 Jul")
  expect tab.is_focused("S5 on 17 Jul") and shown_loss(tab) == "2.431"
}

test "a press counts after an entry that's refused, and Undo takes back one that's just been typed" {
  tab = open_wide()
  tab.type("S4 on 24 Sep", "3.48")
  tab.hover("Undo")
  tab.pointer_down()
  tab.pointer_up()
  expect tab.value("S4 on 24 Sep") == "4.28" and tab.is_enabled("Redo")

  tab.type("Name of S4", "Upper basin")
  tab.click("Use S4")
  expect messages(tab) == ["A stake's name has 1 to 10 characters."] and shown_loss(tab) == "2.431"
}

test "a stake that's being renamed can be switched, and the two are undone one at a time" {
  tab = open_wide()
  tab.type("Name of S4", "Icefall")
  tab.click("Use S4")
  expect shown_loss(tab) == "2.431"
  expect tab.texts(css("#standing")) == ["−0.179 with Icefall off, from 2.610"]
  tab.click("Undo")
  expect shown_loss(tab) == "2.610" and tab.value("Name of Icefall") == "Icefall"
  tab.click("Undo")
  expect tab.value("Name of S4") == "S4" and tab.is_disabled("Undo")
}

test "an entry counts before the working is downloaded" {
  tab = open_wide()
  tab.type("S4 on 24 Sep", "3.48")
  rows = spreadsheet_rows(tab)
  expect rows.has("Loss (m w.e.),2.459") and rows.has("Loss by the fitted line (m w.e.),2.436")
}

test "an entry counts before the survey is replaced, so the page asks first" {
  tab = open_wide()
  tab.type("S4 on 24 Sep", "3.48")
  for button in ["Survey", "Go back to the example"] { tab.click(button) }
  expect tab.is_visible("Replace this survey?")
  tab.click("Cancel")
  expect shown_loss(tab) == "2.459"
}

test "a band is added below the foot that's just been typed" {
  tab = open_wide()
  tab.click("Bands")
  tab.type("Foot of the glacier, m", "2300")
  tab.click("Add a band at the foot")
  expect tab.value("Foot of the glacier, m") == "2200" and shown_loss(tab) == "No answer yet"
  expect tab.texts(css("#standing")) == ["Give the area of 2200–2300 m."]
  tab.click("Undo")
  expect tab.value("Foot of the glacier, m") == "2300" and shown_loss(tab) == "3.132"
  tab.click("Undo")
  expect shown_loss(tab) == "2.610"
}

test "an entry counts before Redo, and so leaves nothing to redo" {
  tab = open_wide()
  for button in ["Use S7", "Undo"] { tab.click(button) }
  tab.type("S4 on 24 Sep", "3.48")
  tab.click("Redo")
  expect tab.is_checked("Use S7") and shown_loss(tab) == "2.459" and tab.is_disabled("Redo")
}

test "an entry and its press both stay on the page if they can't be saved" {
  tab = open_wide()
  tab.set_storage_full(true)
  tab.type("S4 on 24 Sep", "1.40")
  tab.click("Use S7")
  expect tab.value("S4 on 24 Sep") == "1.40" and shown_loss(tab) == "2.625"
}

test "an entry doesn't land on another day if another tab adds a visit during the press" {
  tab = open_wide()
  tab.type("S6 on 24 Sep", "2.11")
  tab.hover(css("h1"))
  tab.pointer_down()
  theirs = example_after([:add_visit(sample.day(7, 1))])
  save_in_other_tab(tab, theirs, is_heard: each(true, false))
  tab.pointer_up()
  expect has_saved(tab, theirs)
}

test "nor does the press that follows the entry, if this tab didn't show that visit yet" {
  tab = open_wide()
  tab.type("S6 on 24 Sep", "2.11")
  theirs = example_after([:add_visit(sample.day(7, 1))])
  save_in_other_tab(tab, theirs, is_heard: false)
  tab.click("Reset S3 on 17 Jul")
  expect has_saved(tab, theirs)
  expect tab.has_text(css(".toast"), "That wasn't kept. Another tab has changed the survey")
}

test "a bad entry gets its field's advice, unless this tab has found that it's been overtaken" {
  overtaken = "That wasn't kept. Another tab has changed the survey, so look again."
  advice = "That wasn't kept. Give the length in meters, from 0 to 20, such as 1.25."

  // Only a press that edits looks for a save that this tab didn't hear of. It's refused too.
  (control, is_heard, message, times) = each(
    (css("h1"), false, advice, 1),
    (css("h1"), true, overtaken, 1),
    ("Use S5", false, overtaken, 2),
  )
  tab = open_wide()
  tab.type("S6 on 24 Sep", "211")
  tab.hover(control)
  tab.pointer_down()
  theirs = example_after([:add_band(:foot)])
  save_in_other_tab(tab, theirs, is_heard: is_heard)
  tab.pointer_up()
  expect messages(tab) == List.filled(times, Text(message)) and has_saved(tab, theirs)
}
