import test_tabs { css, open_blank_tab, open_tab }
import ./helpers { open_by_line, open_saved, shown_loss }
import ./rules/sample
import ./rules/survey { Area, Bands, Stake, Survey }

with test_tabs

test "the page and its working fit a phone, a tablet and a laptop" {
  tab = if each(true, false) { open_tab("/") } else { open_by_line([1, 2, 3, 7]) }
  for width in [390, 1024, 1280] {
    tab.resize(width, 800)
    for box in ["html", "#lowering .ledger", "#bands .ledger", "#ranking .ledger"] {
      expect not tab.overflows_horizontally(css(box))
    }

    expect width == 390 or not tab.overflows_horizontally(css("#readings .ledger"))
  }
}

test "a finger pins a figure without moving it, unpins it, and switches a stake" {
  tab = open_blank_tab()
  tab.add_touch_screen()
  tab.resize(390, 1000)
  tab.visit("/")
  figure = css(".findings .figure", text: "−0.179")
  before = tab.bounding_box(figure)
  tab.tap(figure)
  expect tab.texts(css(".pole.lit")) == ["S3", "S4", "S5"]
  expect tab.bounding_box(figure) == before

  // The caption now lies over that figure, so its own button unpins it.
  tab.tap("Unpin")
  expect tab.count(css(".lit")) == 0
  tab.tap(css("#loss button"))
  expect tab.count(css(".pole.lit")) == 6
  tab.tap(css("#loss button"))
  expect tab.count(css(".lit")) == 0
  tab.tap("S4 on the profile")
  expect shown_loss(tab) == "2.431"
  expect tab.texts(css(".reminder")) == ["Loss 2.431 m w.e."]
}

test "at 200% zoom, the keyboard can find out what ground a stake covers" {
  tab = open_tab("/")
  tab.resize(640, 400)
  tab.press_in("S4 in the ranking", "tab")
  expect tab.texts(css("#sum")) == ["The area from 2705 to 2815 m = 21.0% of the glacier"]
}

test "in a narrow window, Tab reaches each of the profile's figures, clear of the caption" {
  set_time_limit(3m)
  tab = open_tab("/")
  tab.resize(each(390, 900), 600)
  var reached = List<Text>()
  tab.focus("Ice density, kg/m³")
  while tab.count(css("#ranking tr:last-child > :nth-child(4) :focus")) == 0 {
    tab.press("tab")
    figure = css(".figure:focus")
    if tab.count(figure) == 0 { continue }
    expect not tab.bounding_box(figure).overlaps(tab.bounding_box(css(".trace.active")))
    reached.push(tab.name_of(figure))
  }

  expect ["Water equivalent at", "Loss at", "Ground that"].map(
    kind => reached.count(it => it.starts_with(kind))
  ) == [6, 8, 6]
}

test "a run of random clicks and keys doesn't break the page" {
  set_time_limit(3m)
  open_tab("/").run_random_steps(120)
}

test "a survey of 30 stakes and 30 bands shows every row" {
  set_time_limit(3m)
  small = sample.survey()
  stakes = List.filled_by(30, id => {
    Stake { ..small.stakes[2], id, name: "P{id}", elevation: 2410 + 25 * id }
  })

  large = Survey {
    ..small,
    stakes,
    bands: Bands { foot: 2400, height: 25, areas: List.filled(30, Area(0.2)) },
  }

  tab = open_saved(large)
  expect tab.count(css("#ranking tbody tr")) == 30 and tab.count(css("#bands tbody tr")) == 31
  expect shown_loss(tab) == "3.240"
}
