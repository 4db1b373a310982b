import json
import test_tabs { BrowserTab, becomes_true, css, open_tab }
import ./rules/sample
import ./rules/situation { Second }
import ./rules/sweep { Subject, Sweep }
import ./rules/workspace { Workspace }

pub fn go_to(tab: BrowserTab, second: Int) { tab.type("Time", "{second}") }

// Returns what each bar of one of the timeline's lanes stands for.
pub fn bars(tab: BrowserTab, lane: Str) -> List<Text> {
  selector = ".lane[aria-label='{lane}'] .bar"
  List.filled_by(tab.count(css(selector)), i => tab.name_of(css("{selector}:nth-child({i + 1})")))
}

pub fn text_of(tab: BrowserTab, selector: Str) -> Text { tab.texts(css(selector)).join(" | ") }

pub fn line(words: Str) -> Text { css(".line .words", text: words) }

pub fn move_line(tab: BrowserTab, words: Str, direction: Str) {
  tab.hover(line(words))
  tab.click("Move {words} {direction}")
}

pub fn goals(tab: BrowserTab) -> Text { text_of(tab, ".line.goal .words") }

pub fn enter(tab: BrowserTab, field: Str, text: Str) {
  tab.type(field, text)
  tab.press("enter")
}

// The selector of a situation's card, counting from 1.
pub fn card(number: Int) -> Text { ".situation:nth-of-type({number})" }

// Returns each expectation inside this selector, with its verdict.
pub fn verdicts(tab: BrowserTab, inside: Str) -> List<Text> {
  labels = tab.texts(css("{inside} .expected"))
  outcomes = tab.texts(css("{inside} .outcome"))
  List.filled_by(labels.size, i => {
    outcome = outcomes[i].replace("Newly broken", ", Newly broken").replace("Mended", ", Mended")
    "{labels[i]}: {outcome.replace(" ,", ",")}"
  })
}

pub fn set_threshold(tab: BrowserTab, from: Int, to: Int) {
  tab.click(line("Battery below {from}%?"))
  enter(tab, "Percent", "{to}")
}

pub const limit_field = "Time limit, in seconds"

pub fn set_limit(tab: BrowserTab, branch: Str, seconds: Str) {
  tab.click(line(branch))
  enter(tab, limit_field, seconds)
}

pub fn open_with(workspace: Workspace) -> BrowserTab {
  tab = open_tab("/")
  tab.store(:local, "workspace", json.encode(workspace))
  tab
}

// The sample, with a sweep in one of its situations.
pub fn with_sweep(index: Int, subject: Subject, from: Second, to: Second) -> Workspace {
  var workspace = sample.workspace()
  workspace.situations[index].sweep = Sweep { subject, from, to }
  workspace
}

pub fn finish_sweeps(tab: BrowserTab) {
  expect becomes_true(10s, () => not tab.has_text(css(".report"), "Checking…"))
}

pub fn delete_line(tab: BrowserTab, words: Str) {
  tab.click(line(words))
  tab.click("Delete line")
}
