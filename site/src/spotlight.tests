import test_tabs { BrowserTab, css, open_tab }
import ./helpers { enter, shown_loss }

with test_tabs

fn is_lit(tab: BrowserTab, field: Str) -> Bool { tab.count(css(".lit[aria-label='{field}']")) == 1 }

test "touching a band lights its stakes and their readings, until the pointer leaves" {
  tab = open_tab("/")
  tab.hover(css(".bar[data-band='5']"))
  expect tab.texts(css("#sum")) == ["60/100 × 1.890 (S5) + 40/100 × 0.990 (S7) = 1.530 m w.e."]
  expect tab.texts(css(".trace li span")) == ["S5", "0.36 → 2.46", "S7", "0.44 → 1.54"]
  expect tab.texts(css(".pole.lit")) == ["S5", "S7"]
  expect tab.count(css(".reading .lit")) == 4
  expect ["S5 on 12 Jun", "S5 on 24 Sep", "S7 on 12 Jun", "S7 on 24 Sep"].all(it => is_lit(tab, it))
  tab.hover(css("h1"))
  expect tab.count(css(".lit")) == 0
}

test "a pinned figure stays lit and follows an edit, until Escape" {
  tab = open_tab("/")
  tab.click(css(".bar[data-band='0']"))
  tab.hover(css("h1"))
  expect is_lit(tab, "S1 on 20 Aug, after the reset") and not is_lit(tab, "S1 on 17 Jul")
  enter(tab, "S1 on 24 Sep", "1.39")
  expect tab.texts(css("#sum strong")) == ["4.500"]
  tab.press("escape")
  expect tab.count(css(".lit")) == 0
}

test "the focus lights a figure too" {
  tab = open_tab("/")
  tab.focus(css("#loss button"))
  expect tab.texts(css(".pole.lit")) == ["S1", "S2", "S3", "S4", "S5", "S7"]
  expect tab.count(css(".reading .lit")) == 16
}

test "nothing stays lit for a figure that has gone" {
  tab = open_tab("/")
  tab.click(css(".ribbon[data-stake='4']"))
  expect is_lit(tab, "Elevation of S4")
  tab.click("Use S4")
  expect tab.count(css(".lit")) == 0
}

test "the density and the areas light only for the steps that use them" {
  tab = open_tab("/")
  for (figure, densities, areas) in [
    (css("#lowering .figure", text: "5.10"), 0, 0),
    (css("#water .figure", text: "4.590"), 1, 0),
    (css("#bands .figure", text: "0.294"), 1, 8),
  ] {
    tab.focus(figure)
    expect tab.count(css("#water input.lit")) == densities
    expect tab.count(css("#bands input.lit")) == areas
    expect tab.count(css(".reading .lit")) == 4
  }
}

test "the shift from a stake that's off lights that stake and the ones that stretched" {
  tab = open_tab("/")
  tab.click("Use S4")
  tab.focus(css("#standing .figure", text: "−0.179"))
  expect tab.texts(css(".pole.lit")) == ["S3", "S4", "S5"]
  expect tab.count(css(".reading .lit")) == 6
}

test "each side of a reset lights only for its own hole" {
  tab = open_tab("/")
  for (lowering, start, end, caption) in [
    ("3.96", "S1 on 12 Jun", "S1 on 20 Aug", "0.42 → 4.38"),
    ("1.14", "S1 on 20 Aug, after the reset", "S1 on 24 Sep", "0.35 → 1.49"),
  ] {
    tab.focus(css("#lowering .figure", text: lowering))
    expect tab.count(css("#readings .lit")) == 2 and is_lit(tab, start) and is_lit(tab, end)
    expect tab.texts(css(".trace li span")) == ["S1", caption]
  }
}

test "a band lights the elevations of just the stakes that cover it" {
  tab = open_tab("/")
  tab.focus(css("#bands .figure", text: "1.530"))
  expect [1, 2, 3, 4, 5, 6, 7].filter(id => is_lit(tab, "Elevation of S{id}")) == [5, 7]
}

test "a stake takes Enter and the pointer alike on the profile and the plot, and lights in both" {
  tab = open_tab("/")
  tab.resize(1400, 900)
  tab.press_in("S4 on the profile", "enter")
  expect shown_loss(tab) == "2.431"
  tab.press_in("S7 on the plot", "enter")
  expect shown_loss(tab) == "2.625"
  for picture in ["plot", "profile"] {
    tab.hover("S2 on the {picture}")
    expect tab.texts(css("#sum")) == ["4.30 m of ice × 900 ÷ 1000 = 3.870 m w.e."]
    expect tab.texts(css(".pole.lit")) == ["S2"] and tab.texts(css(".dot.lit")) == ["S2"]
    tab.hover("Name of the glacier")
    expect tab.count(css(".lit")) == 0
  }
}
