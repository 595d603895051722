import test_tabs { BrowserTab, css }

pub fn enter(tab: BrowserTab, field: Str, text: Str) {
  tab.type(field, text)
  tab.press("enter")
}

pub fn shown_loss(tab: BrowserTab) -> Text { tab.texts(css("#loss"))[0] }

// The cells in one column of a section's table, counting from 1.
pub fn column(tab: BrowserTab, section: Str, number: Int) -> List<Text> {
  tab.texts(css("#{section} tbody tr > :nth-child({number})"))
}
