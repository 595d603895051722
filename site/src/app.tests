import test_tabs { css, open_blank_tab, open_tab }
import ./helpers { shown_loss }

with test_tabs

test "the page and its working fit a phone, a tablet and a laptop" {
  tab = open_tab("/")
  for width in [390, 1024, 1280] {
    tab.resize(width, 800)
    for box in ["html", "#lowering .ledger", "#bands .ledger", "#ranking .ledger"] {
      expect not tab.overflows_horizontally(css(box))
    }

    expect width == 390 or not tab.overflows_horizontally(css("#readings .ledger"))
  }
}

test "a finger pins a figure without moving it, unpins it, and switches a stake" {
  tab = open_blank_tab()
  tab.add_touch_screen()
  tab.resize(390, 1000)
  tab.visit("/")
  figure = css(".findings .figure", text: "−0.179")
  before = tab.bounding_box(figure)
  tab.tap(figure)
  expect tab.texts(css(".pole.lit")) == ["S3", "S4", "S5"]
  expect tab.bounding_box(figure) == before

  // The caption now lies over that figure, so its own button unpins it.
  tab.tap("Unpin")
  expect tab.count(css(".lit")) == 0
  tab.tap(css("#loss button"))
  expect tab.count(css(".pole.lit")) == 6
  tab.tap(css("#loss button"))
  expect tab.count(css(".lit")) == 0
  tab.tap("S4 on the profile")
  expect shown_loss(tab) == "2.431"
  expect tab.texts(css(".reminder")) == ["Loss 2.431 m w.e."]
}
