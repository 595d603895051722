import test_tabs { BrowserTab, css, wait }
import ./helpers { open_saved, shown_loss }
import ./rules/changes { Change }
import ./rules/examples { example_after }
import ./rules/sample

with test_tabs

// What has the focus is wholly within its table's box, and beside its row's name, which shows too.
fn is_clear_of_names(tab: BrowserTab) -> Bool {
  focus = tab.bounding_box(css(":focus"))
  box = tab.bounding_box(css(".ledger:focus-within"))
  name = tab.bounding_box(css("tr:focus-within > :first-child"))
  is_in_name = tab.count(css("tr > :first-child :focus")) == 1
  box.x <= name.x
    and focus.x >= (if is_in_name { name.x } else { name.x + name.width })
    and focus.x + focus.width <= box.x + box.width
}

test "Tab into the next row brings its first fields out from behind the names" {
  set_time_limit(3m)
  (width, more) = each((1400, 0), (1280, 0), (1920, 8))
  days = [(7, 1), (8, 1), (9, 1)] + List.filled_by(more, i => (9, 2 + i))
  saved = example_after(days.map(((month, day)) => Change.add_visit(sample.day(month, day))))
  tab = open_saved(saved, window: (width, 900))
  tab.click("Elevation of S4")
  while not tab.is_focused("S5 on 1 Jul") {
    tab.press("tab")
    expect is_clear_of_names(tab)
  }

  for key in ["0", ".", "6", "3", "enter"] { tab.press(key) }
  expect tab.value("S5 on 12 Jun") == "0.36" and tab.value("S5 on 1 Jul") == "0.63"
  expect shown_loss(tab) == "2.610"
}

test "on a phone, Shift+Tab brings each length out from behind the names" {
  tab = open_saved(sample.survey(), window: (390, 800))
  tab.click("S5 on 24 Sep")
  for field in ["S5 on 20 Aug", "S5 on 17 Jul", "S5 on 12 Jun", "Elevation of S5"] {
    tab.press("shift+tab")
    expect tab.is_focused(field) and is_clear_of_names(tab)
  }
}

// The same, wherever the focus is. It's also within the window, and nothing floats over it.
fn is_in_sight(tab: BrowserTab, width: Int, height: Int) -> Bool {
  focus = tab.bounding_box(css(":focus"))
  floating = css(".reminder, .trace.active:not(:focus-within)")
  0.0 <= focus.x <= F64(width) - focus.width
    and 0.0 <= focus.y <= F64(height) - focus.height
    and (tab.count(css("tr :focus")) == 0 or is_clear_of_names(tab))
    and not (tab.is_visible(floating) and tab.bounding_box(floating).overlaps(focus))
}

test "every stop of the keyboard is in sight, in every table and in both directions" {
  set_time_limit(5m)
  (width, height) = each((320, 600), (1024, 590))
  var saved = example_after([:add_visit(sample.day(7, 1)), :add_visit(sample.day(8, 1))])
  saved.stakes = [saved.stakes[0], saved.stakes[3], saved.stakes[6]]
  for edit stake in saved.stakes { stake.name = "Moraine W{stake.id}" }
  saved.bands.areas = [1.5, 3.5]
  tab = open_saved(saved, window: (width, height))
  (first, last) = ("Name of the glacier", css("#ranking tr:last-child > :last-child .figure"))
  (from, key, to) = if each(true, false) {
    (first, "tab", last)
  } else {
    (last, "shift+tab", first)
  }

  tab.focus(from)
  while not tab.is_focused(to) {
    tab.press(key)
    expect is_in_sight(tab, width, height)
  }
}

test "the next field is in sight, though the entry that Tab sends pushes the table down" {
  tab = open_saved(sample.survey(), window: (1024, 530))
  tab.type("Name of S4", "Upper icef")
  tab.press("tab")
  wait(100ms)
  expect tab.is_visible("Scroll sideways to see all 4 visits") and is_in_sight(tab, 1024, 530)
}

test "a field that's been scrolled behind the names comes back as it's typed in" {
  tab = open_saved(sample.survey(), window: (390, 800))
  tab.click("Elevation of S5")
  tab.scroll_by(css("#readings .ledger"), 100.0, 0.0)
  expect not is_clear_of_names(tab)
  tab.press("backspace")
  wait(50ms)
  expect is_clear_of_names(tab)
}
