import test_tabs { BrowserTab, css }

pub fn enter(tab: BrowserTab, field: Str, text: Str) {
  tab.type(field, text)
  tab.press("enter")
}

pub fn shown_loss(tab: BrowserTab) -> Text { tab.texts(css("#loss"))[0] }
