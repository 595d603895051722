import test_tabs { BrowserTab, css, open_tab }
import ./helpers { column, enter, open_by_line, shown_loss }

with test_tabs

fn methods(tab: BrowserTab) -> Text { tab.texts(css("#method"))[0] }
fn gradient(tab: BrowserTab) -> List<Text> { tab.texts(css("#gradient .figure")) }
fn warnings(tab: BrowserTab) -> List<Text> { tab.texts(css("#line-warnings p")) }
fn chosen(tab: BrowserTab) -> List<Text> { tab.texts(css(".segmented [aria-pressed='true']")) }

const line_losses: List<Text> = [
  "4.588", "4.004", "3.419", "2.834", "2.250", "1.665", "1.080", "0.496",
]

test "the example uses the nearest stake, with the line's answer and gradient beside it" {
  tab = open_tab("/")
  expect shown_loss(tab) == "2.610" and chosen(tab) == ["Nearest stake"]
  expect methods(tab) == "By the nearest stake. The fitted line gives 2.564"
  expect gradient(tab) == ["−0.585"]
}

test "the bands, the answer, the volume and the ranking all follow the line" {
  tab = open_by_line([])
  expect shown_loss(tab) == "2.564" and chosen(tab) == ["Fitted line"]
  expect methods(tab) == "By the fitted line. The nearest stake gives 2.610"
  expect tab.texts(css("#standing")) == ["12.82 million m³ of water, from 5.000 km² of ice"]
  expect column(tab, "bands", 3)[..8] == line_losses and tab.texts(css(".bar text")) == line_losses
  expect column(tab, "bands", 2)[4..8]
    == ["measured", "estimated", "measured", "estimated, one side"]
  expect tab.texts(css("#ranking .tag")) == ["S4", "S5", "S7", "S3", "S2", "S1"]
  expect column(tab, "ranking", 3) == ["−0.139", "+0.070", "+0.063", "+0.032", "+0.012", "+0.009"]
  expect warnings(tab).is_empty()
}

test "the choice is one step of Undo, and outlasts a reload" {
  tab = open_by_line([])
  tab.click("Undo")
  expect shown_loss(tab) == "2.610" and tab.is_disabled("Undo")
  tab.click("Redo")
  expect shown_loss(tab) == "2.564"
  tab.reload()
  expect shown_loss(tab) == "2.564" and chosen(tab) == ["Fitted line"]
}

test "two tabs keep each other's choice and switches" {
  (first, second) = (open_tab("/"), open_tab("/"))
  first.click("Fitted line")
  second.click("Use S4")
  expect shown_loss(first) == "2.425" and shown_loss(second) == "2.425"
}

fn speaks_of_ground(tab: BrowserTab) -> List<Bool> {
  [tab.count(css(".ribbon")) > 0, tab.count(css(".patch")) > 0]
    + ["Covered by", "Covers", "halfway up and down", "just repeats it", "neighbors stretch"].map(
      words => tab.has_text(css("body"), words)
    )
}

test "nothing speaks of a stake's ground while the line is in use" {
  tab = open_by_line([])
  expect speaks_of_ground(tab).all(it => not it)
  for id in [1, 4, 5, 7] { tab.click("Use S{id}") }
  expect speaks_of_ground(tab).all(it => it)
}

test "a line that's carried far past its stakes gets a warning" {
  tab = open_by_line([4, 5, 7])
  expect shown_loss(tab) == "2.323" and methods(tab).ends_with("gives 3.395")
  expect warnings(tab) == ["The bands run 550 m past the top stake, while the stakes span 210 m."]
  expect tab.texts(css(".findings p")).has("Without it the loss shifts by +1.026 to 3.349")
  tab.click("Nearest stake")
  expect warnings(tab).is_empty()
}

test "bands that run just as far as the stakes span get no warning" {
  tab = open_by_line([2, 3, 5, 7])
  enter(tab, "Elevation of S4", "2820")
  expect warnings(tab).is_empty()
  enter(tab, "Elevation of S4", "2819")
  expect warnings(tab) == ["The bands run 381 m past the top stake, while the stakes span 379 m."]
}

test "the nearest stake stands in until the stakes span 100 m" {
  tab = open_by_line([1, 4, 5, 7])
  expect shown_loss(tab) == "3.349" and gradient(tab).is_empty() and chosen(tab) == ["Fitted line"]
  expect methods(tab) == "By the nearest stake. A line needs stakes that span 100 m."
  expect warnings(tab) == [
    "The nearest stake is being used instead. A line needs stakes that span at least 100 m of "
      + "elevation, and those in use span 90 m.",
  ]
  enter(tab, "Elevation of S3", "2659")
  expect shown_loss(tab) == "3.353"
  enter(tab, "Elevation of S3", "2660")
  expect shown_loss(tab) == "2.382" and gradient(tab) == ["−0.630"]
}

test "the shift of a stake that would bring the line back compares the two methods" {
  tab = open_by_line([1, 4, 5, 7])
  expect shown_loss(tab) == "3.349"
  tab.hover(css("#ranking [aria-label^='Shift without S7']"))
  expect tab.texts(css("#sum"))
    == ["3.349 by the nearest stake (the rest can't make a line) − 2.451 = +0.898 m w.e."]
  expect tab.texts(css(".pole.lit")) == ["S2", "S3", "S7"]
  tab.click("Use S7")
  expect shown_loss(tab) == "2.451"
  expect methods(tab) == "By the fitted line. The nearest stake gives 2.447"
}

test "with the line chosen, one stake gives an answer, and none gives none" {
  tab = open_by_line([1, 2, 3, 4, 5])
  expect shown_loss(tab) == "0.990" and warnings(tab)[0].ends_with("and only one is in use.")
  tab.click("Use S7")
  expect shown_loss(tab) == "No answer yet" and warnings(tab)[0].ends_with("and none is in use.")
}

test "a band that would gain is held at zero, and a line that rises gets a warning" {
  tab = open_by_line([1, 2, 3, 7])
  expect column(tab, "bands", 3)[..8]
    == ["7.732", "6.341", "4.950", "3.559", "2.168", "0.777", "0.000", "0.000"]
  expect column(tab, "bands", 2)[5..8] == [
    "estimated, one side",
    "estimated, one side held at zero",
    "estimated, one side held at zero",
  ]
  expect shown_loss(tab) == "3.080"
  expect warnings(tab) == [
    "The bands run 360 m past the bottom stake, while the stakes span 110 m.",
    "The bands run 330 m past the top stake, while the stakes span 110 m.",
  ]
  for id in [5, 3] { tab.click("Use S{id}") }
  expect gradient(tab) == ["+0.164"] and shown_loss(tab) == "3.479"
  expect warnings(tab)[0].contains("loss rises with height")
}

test "while an area is missing, the line still gives the bands' losses, but there's no answer" {
  tab = open_by_line([])
  enter(tab, "Area of 2400–2500 m", "")
  expect shown_loss(tab) == "No answer yet"
  expect tab.count(css("aside .figure, .findings .figure, #ranking .figure")) == 0
  expect gradient(tab) == ["−0.585"] and column(tab, "bands", 3)[..8] == line_losses
}
