import json
import test_tabs { BrowserTab, css, open_tab }
import ./helpers {
  enter, has_saved, messages, open_saved, open_stored, save_in_other_tab, shown_loss,
}
import ./rules/entries
import ./rules/examples { example_after, example_by }
import ./rules/sample

with test_tabs

test "edits outlast a reload" {
  tab = open_tab("/")
  enter(tab, "S4 on 24 Sep", "")
  tab.reload()
  expect shown_loss(tab) == "2.431" and tab.value("S4 on 24 Sep") == ""
}

// A killed browser can lose a minute of what was saved in `:local`.
test "edits outlast a crash" {
  tab = open_tab("/")
  enter(tab, "S6 on 24 Sep", "2.11")
  tab.store(:local, "survey", none, is_heard: false)
  tab.reload()
  expect tab.value("S6 on 24 Sep") == "2.11"
}

test "a survey that an earlier build saved is taken up, and kept up to date for that build" {
  tab = open_saved(example_by(:nearest, [4]))
  expect shown_loss(tab) == "2.431"
  tab.click("Use S7")
  tab.reload()
  expect shown_loss(tab) == "2.625"
  expect tab.stored(:local, "survey") == json.encode(example_by(:nearest, [4, 7]))
}

test "edits that can't be saved stay on the page, which says so" {
  tab = open_tab("/")
  tab.set_storage_full(true)
  for button in ["Use S4", "Use S7"] { tab.click(button) }
  expect shown_loss(tab) == "2.625"
  expect tab.has_text(css("body"), "Your changes couldn't be saved on this device.")
}

test "a length that's been typed outlasts a reload, without Enter" {
  tab = open_tab("/")
  tab.type("S6 on 24 Sep", "2.11")
  tab.reload()
  expect tab.value("S6 on 24 Sep") == "2.11"
}

test "to leave the page keeps just what Enter would have, in every kind of field" {
  set_time_limit(2m)
  (field, text) = each(
    ("S4 on 24 Sep", "3.48"),
    ("S4 on 24 Sep", "348"),
    ("S1 on 20 Aug, after the reset", ""),
    ("Elevation of S4", "2770"),
    ("Area of 2600–2700 m", "0.8"),
    ("Ice density, kg/m³", "917"),
    ("Reading error, cm", "5"),
    ("Height of each band, m", "150"),
    ("Name of S4", "Icefall"),
    ("Name of the glacier", "Vadret Nair"),
  )
  (tab, model) = (open_tab("/"), open_tab("/", browser: "model"))
  for it in [tab, model] {
    it.click("Bands")
    it.type(field, text)
  }

  model.press("enter")
  tab.reload()
  expect tab.stored(:unsent, "survey") == model.stored(:unsent, "survey")
}

test "a removed stake comes back with Undo, and goes again with Redo" {
  tab = open_tab("/")
  expect tab.is_disabled("Undo")
  tab.click("More for S7")
  tab.click("Remove S7")
  tab.click("Undo")
  expect shown_loss(tab) == "2.610" and tab.value("S7 on 24 Sep") == "1.54"
  tab.click("Redo")
  expect shown_loss(tab) == "2.804"
  tab.press("ctrl+z")
  expect shown_loss(tab) == "2.610"
}

test "an entry that changes nothing, or is refused, leaves nothing to undo" {
  tab = open_tab("/")
  enter(tab, "S4 on 24 Sep", "4,28")
  enter(tab, "Name of S4", "S5")
  expect tab.is_disabled("Undo")
}

test "two tabs keep each other's edits, and neither can undo the other's" {
  (first, second) = (open_tab("/"), open_tab("/"))
  first.click("Use S4")
  second.click("Use S7")
  expect first.texts(css("#standing")) == ["+0.015 with S4 and S7 off, from 2.610"]
  expect shown_loss(second) == "2.625"
  expect first.is_disabled("Undo")
}

// Another tab clears S7's last reading, an instant before this one acts.
fn save_unheard(tab: BrowserTab) {
  save_in_other_tab(tab, example_after([:set_found(7, 3, none)]), is_heard: false)
}

test "an edit keeps what another tab has only just saved" {
  tab = open_tab("/")
  save_unheard(tab)
  tab.click("Use S4")
  tab.reload()
  expect shown_loss(tab) == "2.625"
}

test "Undo and Redo don't erase what another tab has only just saved" {
  tab = open_tab("/")
  for button in ["Use S4", "Use S3", "Undo"] { tab.click(button) }
  save_unheard(tab)
  tab.click(each("Undo", "Redo"))
  tab.reload()
  expect shown_loss(tab) == "2.804"
}

test "what another tab has only just saved isn't replaced without asking" {
  tab = open_tab("/")
  tab.click("Survey")
  save_unheard(tab)
  tab.click("Start a blank survey")
  expect tab.is_visible("Replace this survey?")
  tab.click("Cancel")
  expect shown_loss(tab) == "2.804"
}

test "a length doesn't land on another day when another tab has just added a visit" {
  tab = open_tab("/")
  save_in_other_tab(tab, example_after([:add_visit(sample.day(7, 1))]), is_heard: false)
  enter(tab, "S6 on 24 Sep", "2.11")
  expect tab.value("S6 on 20 Aug") == "1.83"
  expect tab.has_text(css(".toast"), "That wasn't kept. Another tab has changed the survey")
}

const rearrangements: List<List<Change>> = [
  [:add_visit(sample.day(7, 1))],
  [:remove_visit(0)],
  [:move_visit(2, sample.day(8, 1)), :move_visit(3, sample.day(8, 20))],
  [:add_band(:foot)],
  [:remove_band(:foot)],
  [:set_foot(2500)],
  [:remove_stake(2)],
]

test "whatever another tab rearranges, an entry goes where it was typed or is refused aloud" {
  theirs = example_after(rearrangements[each(0..rearrangements.size)])
  field = each("S3 on 20 Aug", "Elevation of S3", "Area of 2600–2700 m")
  tab = open_tab("/")
  tab.type(field, "3")
  save_in_other_tab(tab, theirs, is_heard: each(true, false))
  tab.press("enter")

  // An edit sets only one field, so if one Undo takes it all back, nothing else was touched.
  if tab.count(css(".toast")) == 0 {
    expect tab.value(field).to_float() == 3.0
    tab.click("Undo")
  }

  expect has_saved(tab, theirs)
}

test "Undo brings back what another tab saved while Replace was asking" {
  tab = open_tab("/")
  for button in ["Use S4", "Survey", "Start a blank survey"] { tab.click(button) }
  save_unheard(tab)
  for button in ["Replace", "Undo"] { tab.click(button) }
  expect shown_loss(tab) == "2.804"
}

test "a visit stays if another tab changes the survey while its removal is being asked about" {
  tab = open_tab("/")
  for button in ["Visits", "Remove visit 4"] { tab.click(button) }
  change = if each(true, false) {
    Change.add_visit(sample.day(7, 1))
  } else {
    Change.set_found(6, 3, 2.11)
  }

  theirs = example_after([change])
  save_in_other_tab(tab, theirs, is_heard: each(true, false))
  tab.click("Remove the visit")
  expect tab.has_text(css(".toast"), "That wasn't kept. Another tab has changed the survey")
  expect has_saved(tab, theirs)
}

test "a blank survey can be filled in from nothing" {
  tab = open_tab("/")
  tab.click("Survey")
  tab.click("Start a blank survey")
  expect shown_loss(tab) == "No answer yet" and tab.value("Reading error, cm") == "3"
  enter(tab, "Name of the glacier", "Vadret Nair")
  tab.click("Add a stake")
  enter(tab, "Elevation of S1", "2250")
  enter(tab, css("#readings tr > :nth-child(3) input"), "0.5")
  enter(tab, css("#readings tr > :nth-child(4) input"), "2.5")
  enter(tab, "Area of 2000–2100 m", "1")
  expect shown_loss(tab) == "No answer yet"
  expect tab.texts(css("#standing"))
    == ["Give the areas of 2100–2200 m, 2200–2300 m, 2300–2400 m and 2400–2500 m."]
  for low in 2100..2500 by 100 { enter(tab, "Area of {low}–{low + 100} m", "1") }
  expect shown_loss(tab) == "1.800"
}

test "an edited survey isn't replaced without asking" {
  tab = open_tab("/")
  tab.click("Use S4")
  for (answer, loss) in [("Cancel", "2.431"), ("Replace", "2.610")] {
    tab.click("Survey")
    tab.click("Go back to the example")
    tab.click(answer)
    expect shown_loss(tab) == loss
  }
}

test "a saved survey that's damaged is reported" {
  tab = open_stored(if each(true, false) { :unsent } else { :local }, "[]")
  expect tab.is_visible(
    "The survey saved in this browser couldn't be read, so this is the example."
  )
}

// What the rules make of an entry in each kind of field, or the reason that they give against it.
fn ruling(label: Str, field: entries.Field?, typed: Str) -> (Survey, List<Text>) {
  change = if field is some(number) {
    entries.change_for(number, typed)
      else return (sample.survey(), ["That wasn't kept. {entries.advice(number)}"])
  } else if label == "Name of S7" {
    Change.name_stake(7, typed)
  } else {
    Change.name_glacier(typed)
  }

  edited = example_after([change]) catch refusal { return (sample.survey(), [refusal.message]) }

  (edited, [])
}

test "whatever is typed in a field, it's the rules that keep it or say why not" {
  set_time_limit(3m)
  fields: List<(Text, entries.Field?)> = [
    ("Name of S7", none),
    ("Name of the glacier", none),
    ("S4 on 24 Sep", :found(4, 3)),
    ("Elevation of S4", :elevation(4)),
    ("Area of 2400–2500 m", :area(0)),
    ("Ice density, kg/m³", :density),
    ("Reading error, cm", :reading_error),
  ]

  (label, field) = fields[each(0..fields.size)]
  tab = open_tab("/")
  for typed in ["", "  ", " 7 ", "\u{a0}S1", " Überhänge2 ", "12345678901"] {
    (edited, reasons) = ruling(label, field, typed)
    enter(tab, label, typed)
    expect messages(tab) == reasons
    expect tab.is_disabled("Undo") == (edited == sample.survey())
    if edited == sample.survey() {
      if not reasons.is_empty() { tab.click(css(".toast button")) }
    } else {
      expect has_saved(tab, edited)
      tab.click("Undo")
    }
  }
}
