import json
import test_tabs { BrowserTab, becomes_true, css, open_tab, role }
import ./rules/sample
import ./rules/situation { Second }
import ./rules/sweep { Subject, Sweep }
import ./rules/workspace { Workspace }
import ./views/handles { handle_width }

pub fn go_to(tab: BrowserTab, second: Int) { tab.type("Time", "{second}") }

// Returns what each bar of one of the timeline's lanes stands for.
pub fn bars(tab: BrowserTab, lane: Str) -> List<Text> {
  selector = ".lane[aria-label='{lane}'] .bar"
  List.filled_by(tab.count(css(selector)), i => tab.name_of(css("{selector}:nth-child({i + 1})")))
}

pub fn text_of(tab: BrowserTab, selector: Str) -> Text { tab.texts(css(selector)).join(" | ") }

pub fn line(words: Str) -> Text { css(".line .words", text: words) }

pub fn move_line(tab: BrowserTab, words: Str, direction: Str) {
  tab.hover(line(words))
  tab.click("Move {words} {direction}")
}

pub fn add_line(tab: BrowserTab, kind: Str) {
  tab.click("Add line")
  tab.click(role(:menuitem, kind))
}

pub fn delete_line(tab: BrowserTab, words: Str) {
  tab.click(line(words))
  tab.click("Delete line")
}

// Returns the lines that have this mark or, if it isn't whole, one that begins with it.
pub fn lines_marked(tab: BrowserTab, mark: Str, is_whole: Bool = true) -> Text {
  matching = if is_whole { "=" } else { "^=" }
  text_of(tab, ".line:has([aria-label{matching}'{mark}']) .words")
}

// Returns the open situation and the second that's showing.
pub fn place(tab: BrowserTab) -> Text { text_of(tab, ".stage h2, .clock") }

pub fn goals(tab: BrowserTab) -> Text { text_of(tab, ".line.goal .words") }

pub fn enter(tab: BrowserTab, field: Str, text: Str) {
  tab.type(field, text)
  tab.press("enter")
}

pub fn event_row(name: Str) -> Text { css(".span[aria-label='{name}']") }

// Where an event's row draws a second of a 90 s situation.
pub fn x_of(tab: BrowserTab, second: Int) -> F64 {
  row_width = tab.bounding_boxes(css(".span"))[0].width
  handle_width + F64(second) * (row_width - 2.0 * handle_width) / 90.0
}

// These are the middles of an event's two handles, which lie on the outer sides of its seconds.
pub fn low_handle(tab: BrowserTab, second: Int) -> F64 { x_of(tab, second) - handle_width / 2.0 }

pub fn high_handle(tab: BrowserTab, second: Int) -> F64 { x_of(tab, second) + handle_width / 2.0 }

// The selector of a situation's card, counting from 1.
pub fn card(number: Int) -> Text { ".situation:nth-of-type({number})" }

// Returns each expectation inside this selector, with its verdict.
pub fn verdicts(tab: BrowserTab, inside: Str) -> List<Text> {
  labels = tab.texts(css("{inside} .expected"))
  shown = tab.texts(css("{inside} .verdict"))
  List.filled_by(labels.size, i => {
    verdict = shown[i].replace("Newly broken", ", Newly broken").replace("Mended", ", Mended")
    "{labels[i]}: {verdict.replace(" ,", ",")}"
  })
}

pub fn set_threshold(tab: BrowserTab, from: Int, to: Int) {
  tab.click(line("Battery below {from}%?"))
  enter(tab, "Percent", "{to}")
}

pub const limit_field = "Time limit, in seconds"

pub fn set_limit(tab: BrowserTab, branch: Str, seconds: Str) {
  tab.click(line(branch))
  enter(tab, limit_field, seconds)
}

// This isn't taken from the page, so the tests notice if it would lose what people have saved.
const storage_key = "workspace"

pub fn saved_text(tab: BrowserTab) -> Text? { tab.stored(:local, storage_key) }

pub fn saved_work(tab: BrowserTab) -> Workspace {
  json.decode<Workspace>(saved_text(tab) else return sample.workspace())
}

// These two save as another tab would.
pub fn store_text(tab: BrowserTab, text: Str?, is_heard: Bool = true) {
  tab.store(:local, storage_key, text, is_heard: is_heard)
}

pub fn store(tab: BrowserTab, workspace: Workspace) { store_text(tab, json.encode(workspace)) }

pub fn open_with(workspace: Workspace, browser: Str = "tab") -> BrowserTab {
  tab = open_tab("/", browser: browser)
  store(tab, workspace)
  tab
}

// The sample, with a sweep in one of its situations.
pub fn with_sweep(index: Int, subject: Subject, from: Second, to: Second) -> Workspace {
  var workspace = sample.workspace()
  workspace.situations[index].sweep = Sweep { subject, from, to }
  workspace
}

pub fn finish_sweeps(tab: BrowserTab) {
  expect becomes_true(10s, () => not tab.has_text(css(".report"), "Checking…"))
}

// Waits for the sweeps, and returns what the cards say that they found.
pub fn sweep_results(tab: BrowserTab, with_heading: Bool = false) -> Text {
  finish_sweeps(tab)
  text_of(tab, if with_heading { ".swept, .summary, .newly" } else { ".summary, .newly" })
}

pub fn open_file(tab: BrowserTab, bytes: [u8]) {
  tab.add_file("robot.json", "application/json", bytes)
  tab.type(css("input[type=file]"), "robot.json")
}
