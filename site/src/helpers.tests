import test_tabs { BrowserTab, css }

pub fn step_on(tab: BrowserTab, seconds: Int) {
  for _ in 0..seconds { tab.click("On a second") }
}

pub fn text_of(tab: BrowserTab, selector: Str) -> Text { tab.texts(css(selector)).join(" | ") }
