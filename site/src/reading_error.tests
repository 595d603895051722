import json
import test_tabs { BrowserTab, css, open_tab }
import ./helpers { column, enter, open_by_line, open_file, open_stored, shown_loss }
import ./rules/examples { example_after }

with test_tabs

const error_field = "Reading error, cm"

fn other_answer(tab: BrowserTab) -> Text { tab.texts(css("#method .figure"))[0] }

// Each note of a short reading in step 1, after the name of the stake whose row it's in.
fn notes(tab: BrowserTab) -> List<Text> {
  names = tab.texts(css("#lowering tr:has(.short) .tag"))
  List.filled_by(names.size, i => "{names[i]}: {tab.texts(css("#lowering .short"))[i]}")
}

// S6 has a warning in the example, for a missing reading.
fn new_warnings(tab: BrowserTab) -> List<Text> {
  tab.texts(css("#readings .caution")).filter(it => not it.starts_with("S6"))
}

test "a reading that's a centimeter short stays as it was written, and its stake stays in" {
  tab = open_tab("/")
  expect tab.value(error_field) == "3" and shown_loss(tab) == "2.610" and notes(tab).is_empty()
  enter(tab, "S7 on 17 Jul", "0.43")
  expect tab.value("S7 on 17 Jul") == "0.43" and column(tab, "lowering", 3)[6] == "1.10"
  expect shown_loss(tab) == "2.610" and other_answer(tab) == "2.564"
  expect new_warnings(tab).is_empty() and tab.count(css("#lowering .caution")) == 1
  expect notes(tab) == ["S7: 1 cm short on 17 Jul"]
  tab.click("Use S7")
  expect notes(tab) == ["S7: 1 cm short on 17 Jul"]
}

test "a stake is left out just past the reading error, which is one step of Undo and is kept" {
  tab = open_tab("/")
  enter(tab, "S7 on 17 Jul", "0.41")
  expect shown_loss(tab) == "2.610" and notes(tab) == ["S7: 3 cm short on 17 Jul"]
  enter(tab, "S7 on 17 Jul", "0.40")
  expect shown_loss(tab) == "2.804" and notes(tab).is_empty()
  expect new_warnings(tab)
    == ["S7 is left out: it's 4 cm shorter on 17 Jul than on 12 Jun. Was it reset, or misread?"]
  enter(tab, error_field, "4")
  expect shown_loss(tab) == "2.610"
  tab.click("Undo")
  expect shown_loss(tab) == "2.804" and tab.value(error_field) == "3"
  tab.click("Redo")
  expect shown_loss(tab) == "2.610"
  tab.reload()
  expect shown_loss(tab) == "2.610" and tab.value(error_field) == "4"
}

test "a last reading that's forgiven goes into every figure" {
  tab = open_tab("/")
  enter(tab, "S7 on 24 Sep", "1.31")
  expect notes(tab) == ["S7: 2 cm short on 24 Sep"]
  expect column(tab, "lowering", 3)[6] == "0.87" and column(tab, "water", 4)[6] == "0.783"
  expect tab.texts(css("#ranking .tag"))[0] == "S7" and column(tab, "ranking", 4)[0] == "+0.239"
  expect tab.is_visible("Misfit of S7: −0.440")
  expect shown_loss(tab) == "2.565" and other_answer(tab) == "2.509"
}

test "the density and the reading error both reach every figure of the line" {
  tab = open_by_line([])
  enter(tab, "Ice density, kg/m³", "850")
  enter(tab, "S7 on 24 Sep", "1.28")
  expect new_warnings(tab)[0].starts_with("S7 is left out")
  expect shown_loss(tab) == "2.481" and other_answer(tab) == "2.648"
  enter(tab, error_field, "5")
  expect notes(tab) == ["S7: 5 cm short on 24 Sep"] and column(tab, "water", 4)[6] == "0.714"
  expect tab.is_visible("Shift without S7: +0.118") and tab.is_visible("Misfit of S7: −0.441")
  expect tab.texts(css("#gradient .figure")) == ["−0.582"]
  expect shown_loss(tab) == "2.363" and other_answer(tab) == "2.418"
}

test "two small drops are judged together" {
  tab = open_tab("/")
  enter(tab, "S7 on 17 Jul", "1.35")
  enter(tab, "S7 on 24 Sep", "1.31")
  expect shown_loss(tab) == "2.804" and notes(tab) == ["S7: 2 cm short on 20 Aug"]
  expect new_warnings(tab)
    == ["S7 is left out: it's 4 cm shorter on 24 Sep than on 17 Jul. Was it reset, or misread?"]
  enter(tab, error_field, "4")
  expect shown_loss(tab) == "2.565"
  expect notes(tab) == ["S7: 2 cm short on 20 Aug and 4 cm short on 24 Sep"]
}

test "after a reset, a reading is judged by the new length" {
  tab = open_tab("/")
  enter(tab, "S2 on 20 Aug", "0.38")
  expect notes(tab) == ["S2: 2 cm short on 20 Aug"]
  expect column(tab, "lowering", 3)[1] == "4.30" and shown_loss(tab) == "2.610"
  enter(tab, "S2 on 20 Aug", "0.36")
  expect shown_loss(tab) == "2.603"
  expect new_warnings(tab)
    == ["S2 is left out: it's 4 cm shorter on 20 Aug than on 17 Jul. Was it reset, or misread?"]
}

test "a reading error of 0 forgives nothing" {
  tab = open_tab("/")
  enter(tab, "S7 on 17 Jul", "0.43")
  enter(tab, error_field, "0")
  expect shown_loss(tab) == "2.804" and notes(tab).is_empty()
  expect new_warnings(tab)
    == ["S7 is left out: it's 1 cm shorter on 17 Jul than on 12 Jun. Was it reset, or misread?"]
}

test "a survey that was saved before there was a reading error keeps its answer" {
  earlier = json.encode(example_after([:set_found(7, 1, 0.43)])).replace(`,"reading_error":3`, "")
  is_file = each(false, true)
  tab = if is_file { open_tab("/") } else { open_stored(:unsent, earlier) }
  if is_file { open_file(tab, earlier) }
  expect shown_loss(tab) == "2.804" and tab.value(error_field) == "0"
}

test "a hole that ends shorter than it began is marked as held at zero, and its sums say so" {
  tab = open_tab("/")
  enter(tab, "S1 on 24 Sep", "0.34")
  expect column(tab, "lowering", 2)[0]
    == "3.96 (4.38 − 0.42) + 0.00 (0.34 − 0.35) held at zero 1 cm short on 24 Sep"
  expect column(tab, "water", 4)[0] == "3.564" and new_warnings(tab).is_empty()
  tab.focus(css("#lowering .figure", text: "0.00"))
  expect tab.texts(css("#sum")) == ["0.34 − 0.35, held at zero = 0.00 m of ice"]
  tab.focus(css("#lowering tr:first-child > :last-child .figure"))
  expect tab.texts(css("#sum")) == ["(4.38 − 0.42) + (0.34 − 0.35, held at zero) = 3.96 m of ice"]
}

test "the question about removing a visit goes by the reading error" {
  tab = open_tab("/")
  enter(tab, "S7 on 17 Jul", "1.35")
  enter(tab, "S7 on 24 Sep", "1.31")
  for button in ["Visits", "Remove visit 4"] { tab.click(button) }
  expect tab.is_visible(
    "6 lengths will go. S3 would be left out. S6 and S7 would no longer be left out."
  )
}
