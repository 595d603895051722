import test_tabs { BrowserTab, css, open_tab }

pub fn enter(tab: BrowserTab, field: Str, text: Str) {
  tab.type(field, text)
  tab.press("enter")
}

pub fn shown_loss(tab: BrowserTab) -> Text { tab.texts(css("#loss"))[0] }

// The example, with the line chosen and these stakes switched off.
pub fn open_by_line(off: [Int]) -> BrowserTab {
  tab = open_tab("/")
  tab.click("Fitted line")
  for id in off { tab.click("Use S{id}") }

  tab
}

// The cells in one column of a section's table, counting from 1.
pub fn column(tab: BrowserTab, section: Str, number: Int) -> List<Text> {
  tab.texts(css("#{section} tbody tr > :nth-child({number})"))
}
