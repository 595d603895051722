import test_tabs { css, open_tab }
import ../helpers { column, enter, shown_loss }
import ../rules/survey { Thousandths }

with test_tabs

test "the table has each band's cover, loss, share and contribution" {
  tab = open_tab("/")
  expect column(tab, "bands", 1)[0] == "2400–2500 m"
  expect column(tab, "bands", 2)[4..8]
    == ["S4 S5", "S5 S7 estimated", "S7", "S7 estimated, one side"]
  expect tab.texts(css("#bands tbody .beyond")) == ["estimated, one side"]
  expect column(tab, "bands", 3)[..8]
    == ["4.590", "3.870", "3.272", "3.411", "2.120", "1.530", "0.990", "0.990"]
  expect column(tab, "bands", 5)[..8]
    == ["6.4%", "10.2%", "14.8%", "19.2%", "18.6%", "15.4%", "10.4%", "5.0%"]
  expect column(tab, "bands", 6)
    == ["0.294", "0.395", "0.484", "0.655", "0.394", "0.236", "0.103", "0.049", "2.610"]
}

test "the contributions that are shown add up to the answer as stake after stake goes off" {
  tab = open_tab("/")
  for switched, id in [4, 1, 7, 2, 5] {
    tab.click("Use S{id}")
    parts = column(tab, "bands", 6)[..8].filter_map(text => Thousandths.read(text))
    expect parts.size == 8 and format.from_mm(parts.sum(it => it.units)) == shown_loss(tab)
    expect tab.count(css("#bands tbody .estimate")) == 3 + switched
  }
}

test "finding the lost reading makes its band a measured one" {
  tab = open_tab("/")
  enter(tab, "S6 on 24 Sep", "2.11")
  expect column(tab, "bands", 2)[5] == "S5 S6"
}

test "a new band counts once it has an area" {
  tab = open_tab("/")
  tab.click("Bands")
  tab.click("Add a band at the foot")
  tab.click("Bands")
  expect shown_loss(tab) == "No answer yet"
  enter(tab, "Area of 2300–2400 m", "5")
  expect shown_loss(tab) == "3.600"
}

test "an area can be typed just as it's shown" {
  tab = open_tab("/")
  enter(tab, "Area of 3100–3200 m", "5.250")
  expect shown_loss(tab) == "1.800"
}

test "the bands can be laid out afresh, and there's no answer while they have no area" {
  tab = open_tab("/")
  tab.click("Bands")
  enter(tab, "Foot of the glacier, m", "2450")
  enter(tab, "Height of each band, m", "150")
  for _ in 0..8 { tab.click("Remove the band at the head") }
  expect tab.is_visible("The glacier needs at least one band.")
  tab.click("Bands")
  expect shown_loss(tab) == "4.110"
  enter(tab, "Area of 2450–2600 m", "0")
  expect tab.is_visible("Give the bands their areas.")
}

test "a height that's typed is kept after a click elsewhere, even one that puts its field away" {
  tab = open_tab("/")
  tab.click("Bands")
  tab.type("Height of each band, m", "150")
  tab.click(if each(true, false) { css("#bands h2") } else { "Bands" })
  expect column(tab, "bands", 1)[0] == "2400–2550 m"
}

test "there's no answer while a new band's area is missing, and 0 is an area" {
  tab = open_tab("/")
  tab.click("Bands")
  tab.click("Add a band at the head")
  expect shown_loss(tab) == "No answer yet"
  expect tab.texts(css("#standing")) == ["Give the area of 3200–3300 m."]
  expect tab.value("Area of 3200–3300 m") == ""
  expect tab.attribute("Area of 3200–3300 m", "placeholder") == "missing"
  for (area, loss) in [("0", "2.610"), ("0.5", "2.463"), ("", "No answer yet")] {
    enter(tab, "Area of 3200–3300 m", area)
    expect shown_loss(tab) == loss
  }
}

test "a cleared area takes away every figure that needs the total, through Undo and a reload" {
  tab = open_tab("/")
  for area in ["", "0"] { enter(tab, "Area of 2600–2700 m", area) }
  tab.click("Undo")
  tab.reload()
  expect tab.value("Area of 2600–2700 m") == ""
  expect column(tab, "bands", 4)[8] == "—"
  expect (column(tab, "bands", 5)[..8] + column(tab, "bands", 6)).all(it => it == "—")
  expect tab.count(css("aside .figure, .findings .figure, #ranking .figure, .ribbon, .mean")) == 0
  expect column(tab, "water", 4)[0] == "4.590"
}

test "when many areas are missing, the panel names the first few and the step names them all" {
  tab = open_tab("/")
  for low in 2400..3200 by 100 { enter(tab, "Area of {low}–{low + 100} m", "") }
  first =
    "Give the areas of 2400–2500 m, 2500–2600 m, 2600–2700 m, 2700–2800 m, 2800–2900 m, 2900–3000 m"
  expect tab.texts(css("#standing")) == ["{first} and 2 more, in step 3."]
  expect tab.texts(css("#bands .caution"))
    == ["There's no answer yet. {first}, 3000–3100 m and 3100–3200 m."]
}

test "each band keeps its cover and its loss while an area is missing" {
  tab = open_tab("/")
  (cover, losses) = (column(tab, "bands", 2), column(tab, "bands", 3))
  enter(tab, "Area of 2900–3000 m", "")
  expect column(tab, "bands", 2) == cover and column(tab, "bands", 3) == losses
  expect tab.is_visible("Bands are drawn alike until each has its area")
  tab.focus(css("#bands .figure", text: "1.530"))
  expect tab.texts(css(".pole.lit")) == ["S5", "S7"]
}

test "on a phone, a band's name keeps its unit on the same line as its number" {
  set_time_limit(3m)
  tab = open_tab("/")
  enter(tab, "Area of 2500–2600 m", "")
  expect tab.texts(css("#bands .with-unit"))
    == List.filled_by(8, band => "{2500 + 100 * band} m") + ["2600 m"]
  for method in ["Fitted line", "Nearest stake"] {
    tab.click(method)
    for width in [360, 375, 390, 414, 430] {
      tab.resize(width, 800)
      expect tab.bounding_boxes(css("#bands .with-unit")).all(box => box.height < 20.0)
    }
  }
}
