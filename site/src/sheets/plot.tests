import test_tabs { BrowserTab, css, open_tab, wait }
import ../helpers { enter, open_by_line, open_icefall, shown_loss }

with test_tabs

fn number(tab: BrowserTab, selector: Str, name: Str) -> F64 {
  tab.attribute(css("#plot {selector}"), name)?.to_float() else panic("it isn't a number")
}

// These read a place off the plot by its axes, which for the example run 2400–3200 m and 0–5 m.
fn elevation_at(tab: BrowserTab, x: F64) -> Text {
  (from, to) = (number(tab, ".loss .base", "x1"), number(tab, ".loss .base", "x2"))
  (2400.0 + 800.0 * (x - from) / (to - from)).to_fixed(0)
}

fn loss_at(y: F64) -> Text {
  (5.0 * (chart.bottom - y) / (chart.bottom - chart.top)).to_fixed(3)
}

fn band_losses(tab: BrowserTab) -> List<Text> {
  List.filled_by(8, band => loss_at(number(tab, ".column[data-band='{band}'] .depth", "y")))
}

// The line's loss at the foot and the head, and the elevations between which it's solid.
fn drawn_line(tab: BrowserTab) -> List<Text> {
  path = tab.attribute(css("#plot .dashed"), "d") else panic("it has a path")
  ends = path.split('L').list().map(end => loss_at(end.cut(' ').1?.to_float() else panic("no y")))
  (x, width) = (number(tab, "#spanned rect", "x"), number(tab, "#spanned rect", "width"))
  ends + [elevation_at(tab, x), elevation_at(tab, x + width)]
}

test "the plot has labeled axes, the bands' losses, the line, and a dot for each usable stake" {
  tab = open_tab("/")
  tab.resize(390, 800)
  wait(1s)
  expect tab.texts(css("#plot .loss text")) == ["Loss, m w.e.", "0", "1", "2", "3", "4", "5"]
  expect tab.texts(css("#plot .elevation text"))
    == ["2400", "2600", "2800", "3000", "3200", "Elevation, m"]
  expect band_losses(tab)
    == ["4.590", "3.870", "3.272", "3.411", "2.120", "1.530", "0.990", "0.990"]
  expect drawn_line(tab) == ["4.881", "0.203", "2440", "3050"]
  expect tab.texts(css(".dot")) == ["S1", "S2", "S3", "S4", "S5", "S7"]

  tab.focus("S4 on the plot")
  (dot, frame) = (tab.bounding_box(css(".dot.tint-4 .grip")), tab.bounding_box(css("#plot svg")))
  expect elevation_at(tab, dot.x + dot.width / 2.0 - frame.x) == "2760"
  expect loss_at(dot.y + dot.height / 2.0 - frame.y) == "3.420"
}

test "a press on a dot makes it hollow, and the line swings" {
  tab = open_by_line([])
  tab.click("S4 on the plot")
  expect tab.texts(css(".dot.off")) == ["S4"] and not tab.is_checked("Use S4")
  expect shown_loss(tab) == "2.425" and tab.texts(css("#method .figure")) == ["2.431"]
  expect tab.texts(css("#gradient .figure")) == ["−0.597"]
  expect drawn_line(tab) == ["4.791", "0.015", "2440", "3050"]
  tab.press_in("S4 on the plot", "space")
  expect shown_loss(tab) == "2.564" and tab.count(css(".dot.off")) == 0
  tab.click(css(".dot text", text: "S7"))
  expect drawn_line(tab)[2..] == ["2440", "2870"]
}

test "the plot stays while an area is missing, and has no line when the stakes make none" {
  tab = open_by_line([])
  enter(tab, "Area of 2400–2500 m", "")
  expect band_losses(tab)
    == ["4.588", "4.004", "3.419", "2.834", "2.250", "1.665", "1.080", "0.496"]
  expect drawn_line(tab) == ["4.881", "0.203", "2440", "3050"]
  for id in [1, 4, 5, 7] { tab.click("Use S{id}") }
  expect tab.count(css("#plot .dashed")) == 0 and tab.count(css(".dot")) == 6
}

test "a band on the plot and the gradient each light the line and its dots" {
  tab = open_by_line([4])
  tab.hover(
    if each(true, false) { css(".column[data-band='5']") } else { css("#gradient .figure") }
  )
  expect tab.texts(css(".dot.lit")) == ["S1", "S2", "S3", "S5", "S7"]
  expect tab.count(css(".fit.lit")) == 1
}

test "with 22 stakes, the names keep apart, and a press on a dot switches its own stake" {
  set_time_limit(3m)
  tab = open_icefall(each(1440, 390))
  wait(1s)
  names = tab.bounding_boxes(css(".dot text"))
  expect names.size >= 4 and names.all(name => names.count(it => it.overlaps(name)) == 1)
  expect tab.count(css(".dot")) == 22 and not tab.overflows_horizontally(css("html"))
  for id in [1, 11, 12, 22] {
    tab.click("Icefall {id} on the plot")
    expect not tab.is_checked("Use Icefall {id}")
  }
}
