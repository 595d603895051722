import test_tabs { css, open_tab }
import ../helpers { column, enter, shown_loss }

with test_tabs

test "the stakes are ranked by their shift, whichever way it goes" {
  tab = open_tab("/")
  expect tab.texts(css("#ranking .tag")) == ["S7", "S4", "S5", "S3", "S1", "S2"]
  expect column(tab, "ranking", 2) == ["21.6%", "21.0%", "25.1%", "15.0%", "6.4%", "10.9%"]
  expect column(tab, "ranking", 4) == ["+0.194", "−0.179", "+0.177", "+0.064", "−0.046", "−0.007"]
  expect column(tab, "ranking", 5) == ["2.804", "2.431", "2.787", "2.674", "2.564", "2.603"]
  expect tab.attribute(css("#ranking [data-stake='7'] rect"), "width")?.to_float() == 50.0
  expect tab.attribute(css("#ranking [data-stake='4'] rect"), "x")?.starts_with("-46.1") == true
  expect tab.is_visible("S6 can't be ranked without a whole season of readings.")
}

test "the leaning stake can be tried off, and the rest are ranked again" {
  tab = open_tab("/")
  expect tab.texts(css(".findings h2")) == ["S4 was leaning", "S7 matters most"]
  expect tab.texts(css(".findings p"))[0] == "Without it the loss shifts by −0.179 to 2.431"
  tab.click("Switch S4 off")
  expect shown_loss(tab) == "2.431"
  expect tab.texts(css("#ranking .tag")) == ["S7", "S4", "S5", "S1", "S3", "S2"]
  tab.click("S4 in the ranking")
  expect shown_loss(tab) == "2.610"
}

test "the only stake that's on comes first" {
  tab = open_tab("/")
  for id in [1, 3, 4, 5, 7] { tab.click("S{id} in the ranking") }
  expect tab.texts(css("#ranking .tag"))[0] == "S2"
  expect column(tab, "ranking", 3)[0] == "No answer without it"
}

test "marking a stake as leaning raises the doubt, and doesn't change the answer" {
  tab = open_tab("/")
  tab.click("More for S2")
  tab.click("Was leaning")
  expect tab.texts(css(".findings h2"))[0] == "S2 was leaning"
  expect shown_loss(tab) == "2.610"
}

test "no stake is said to matter most when none shifts the answer" {
  tab = open_tab("/")
  for stake in 1..=4 { enter(tab, "S{stake} on 24 Sep", "") }
  enter(tab, "S7 on 24 Sep", "2.54")
  expect column(tab, "ranking", 4) == ["0.000", "0.000"]
  expect tab.count(css(".findings h2")) == 0
}
