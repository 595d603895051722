import test_tabs { BrowserTab, css, open_tab }
import ../helpers { column, enter, open_by_line, shown_loss }

with test_tabs

test "the stakes are ranked by their shift, whichever way it goes" {
  tab = open_tab("/")
  expect tab.texts(css("#ranking .tag")) == ["S7", "S4", "S5", "S3", "S1", "S2"]
  expect column(tab, "ranking", 2) == ["21.6%", "21.0%", "25.1%", "15.0%", "6.4%", "10.9%"]
  expect column(tab, "ranking", 4) == ["+0.194", "−0.179", "+0.177", "+0.064", "−0.046", "−0.007"]
  expect column(tab, "ranking", 5) == ["2.804", "2.431", "2.787", "2.674", "2.564", "2.603"]
  expect tab.attribute(css("#ranking [data-stake='7'] rect"), "width")?.to_float() == 50.0
  expect tab.attribute(css("#ranking [data-stake='4'] rect"), "x")?.starts_with("-46.1") == true
  expect tab.is_visible("S6 can't be ranked without a whole season of readings.")
}

test "the leaning stake can be tried off, and the rest are ranked again" {
  tab = open_tab("/")
  expect tab.texts(css(".findings h2")) == ["S4 was leaning", "S7 matters most"]
  expect tab.texts(css(".findings p"))[0] == "Without it the loss shifts by −0.179 to 2.431"
  tab.click("Switch S4 off")
  expect shown_loss(tab) == "2.431"
  expect tab.texts(css("#ranking .tag")) == ["S7", "S4", "S5", "S1", "S3", "S2"]
  tab.click("S4 in the ranking")
  expect shown_loss(tab) == "2.610"
}

test "the only stake that's on comes first" {
  tab = open_tab("/")
  for id in [1, 3, 4, 5, 7] { tab.click("S{id} in the ranking") }
  expect tab.texts(css("#ranking .tag"))[0] == "S2"
  expect column(tab, "ranking", 3)[0] == "No answer without it"
}

test "marking a stake as leaning raises the doubt, and doesn't change the answer" {
  tab = open_tab("/")
  tab.click("More for S2")
  tab.click("Was leaning")
  expect tab.texts(css(".findings h2"))[0] == "S2 was leaning"
  expect shown_loss(tab) == "2.610"
}

test "no stake is said to matter most when none shifts the answer" {
  tab = open_tab("/")
  for stake in 1..=4 { enter(tab, "S{stake} on 24 Sep", "") }
  enter(tab, "S7 on 24 Sep", "2.54")
  expect column(tab, "ranking", 4) == ["0.000", "0.000"]
  expect tab.count(css(".findings h2")) == 0
}

// Each ranked stake with its misfit, by name.
fn misfits(tab: BrowserTab) -> List<Text> {
  (names, figures) =
    (tab.texts(css("#ranking .tag")), tab.texts(css("#ranking tbody tr > :last-child")))
  List.filled_by(names.size, i => "{names[i]} {figures[i]}").sorted()
}

test "each ranked stake has its misfit under either method, and so does the leaning one's card" {
  tab = if each(true, false) { open_tab("/") } else { open_by_line([]) }
  expect misfits(tab)
    == ["S1 −0.112", "S2 −0.104", "S3 −0.220", "S4 +0.779", "S5 −0.327", "S7 −0.233"]
  expect tab.texts(css(".findings p"))[1] == "Its misfit from the others' line is +0.779"
}

test "a stake that's off keeps its misfit, which lights it and the line's stakes" {
  tab = open_by_line([4])
  expect misfits(tab).has("S4 +0.779") and misfits(tab).has("S7 +0.242")
  tab.focus(css("#loss button"))
  expect tab.texts(css(".pole.lit")) == ["S1", "S2", "S3", "S5", "S7"]
  tab.focus(css("#ranking .figure", text: "+0.779"))
  expect tab.texts(css(".pole.lit")) == ["S1", "S2", "S3", "S4", "S5", "S7"]
  expect tab.texts(css("#sum"))
    == ["3.420 − 2.641 (the line through 5 other stakes, at 2760 m) = +0.779 m w.e."]
}

test "a stake has a shift but no misfit if the others can't make a line" {
  tab = open_by_line([4, 5, 7])
  expect misfits(tab)[0] == "S1 —" and tab.texts(css("#ranking .tag"))[0] == "S1"
  expect column(tab, "ranking", 3)[0] == "+1.026" and column(tab, "ranking", 4)[0] == "3.349"
  tab.click("Use S1")
  expect tab.is_visible("It has no misfit, since the others make no line.")
}

test "a misfit is from a line that's held at zero" {
  tab = open_by_line([1, 2, 3, 7])
  tab.focus("Misfit of S7: +0.990")
  expect tab.texts(css("#sum")) == [
    "0.990 − 0.000 (the line through 2 other stakes, at 3050 m, held at zero from −0.614) "
      + "= +0.990 m w.e.",
  ]
}

test "a reset that was never written down shows as the largest misfit, and the stake stays in" {
  tab = open_tab("/")
  tab.click("Reset S2 on 17 Jul")
  enter(tab, "S2 on 17 Jul, after the reset", "")
  expect shown_loss(tab) == "2.440"
  expect misfits(tab).max_by(it => it.bytes[it.size - 5..].utf8_lossy()) == "S2 −1.661"
}
