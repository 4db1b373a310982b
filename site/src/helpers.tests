import test_tabs { BrowserTab, css }

pub fn go_to(tab: BrowserTab, second: Int) { tab.type("Time", "{second}") }

// Returns what each bar of one of the timeline's lanes stands for.
pub fn bars(tab: BrowserTab, lane: Str) -> List<Text> {
  selector = ".lane[aria-label='{lane}'] .bar"
  List.filled_by(tab.count(css(selector)), i => tab.name_of(css("{selector}:nth-child({i + 1})")))
}

pub fn text_of(tab: BrowserTab, selector: Str) -> Text { tab.texts(css(selector)).join(" | ") }

pub fn line(words: Str) -> Text { css(".line .words", text: words) }

pub fn move_line(tab: BrowserTab, words: Str, direction: Str) {
  tab.hover(line(words))
  tab.click("Move {words} {direction}")
}

pub fn goals(tab: BrowserTab) -> Text { text_of(tab, ".line.goal .words") }

pub fn enter(tab: BrowserTab, field: Str, text: Str) {
  tab.type(field, text)
  tab.press("enter")
}

// The selector of a situation's card, counting from 1.
pub fn card(number: Int) -> Text { ".situation:nth-of-type({number})" }

// Returns each expectation inside this selector, with its verdict.
pub fn verdicts(tab: BrowserTab, inside: Str) -> List<Text> {
  labels = tab.texts(css("{inside} .expected"))
  outcomes = tab.texts(css("{inside} .outcome"))
  List.filled_by(labels.size, i => {
    outcome = outcomes[i].replace("Newly broken", ", Newly broken").replace("Mended", ", Mended")
    "{labels[i]}: {outcome.replace(" ,", ",")}"
  })
}
