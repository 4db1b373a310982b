import test_tabs { BrowserTab, css, open_tab }
import ../helpers {
  card, enter, open_file, open_with, sweep_results, text_of, verdicts, with_sweep,
}

with test_tabs

const battery_sweep = "Sweep 20–50%: Starting battery | Breaks at 13 of 31: 26–31%, 35–41%"

test "a sweep is added, changed and removed, each as one step, and the record stays as it was" {
  tab = open_tab("/")
  record = text_of(tab, "tbody td")
  tab.click("Add sweep")
  tab.type("From, in percent", "20")
  enter(tab, "To, in percent", "50")
  expect sweep_results(tab, with_heading: true) == battery_sweep and not tab.is_visible("Add sweep")
  expect text_of(tab, "tbody td") == record

  tab.click("Edit sweep")
  enter(tab, "To, in percent", "26")
  expect sweep_results(tab, with_heading: true)
    == "Sweep 20–26%: Starting battery | Breaks at 1 of 7: 26%"
  tab.click("Remove sweep")
  expect sweep_results(tab, with_heading: true) == "" and tab.is_visible("Add sweep")
  for _ in 0..2 { tab.click("Undo") }
  expect sweep_results(tab, with_heading: true) == battery_sweep
  tab.reload()
  expect sweep_results(tab, with_heading: true) == battery_sweep
}

test "an event's sweep stays with it when another is removed, and goes and comes back with it" {
  tab = open_tab("/")
  tab.click("People on the floor")
  tab.click("Add sweep")
  tab.type("Vary", "Start of Person nearby (0:58–1:04)")
  expect (tab.value("From, as a time"), tab.value("To, as a time")) == ("0:00", "1:29")
  tab.click("Save")
  swept = "Sweep 0:00–1:29: Start of Person nearby (0:58–1:04)"
  expect sweep_results(tab, with_heading: true) == "{swept} | Breaks at 1 of 90: 0:21"

  tab.click(css(".event:has(+ .event) button"))
  expect sweep_results(tab, with_heading: true) == "{swept} | Holds at all 90"
  tab.click("Remove Person nearby")
  expect sweep_results(tab, with_heading: true) == ""
  tab.click("Undo")
  expect sweep_results(tab, with_heading: true) == "{swept} | Holds at all 90"
    and text_of(tab, ".times") == "0:58–1:04"
}

test "a range that's backward, oversized or unreadable is refused, with the reason" {
  var workspace = with_sweep(0, :event(0), 10, 20)
  workspace.situations[0].seconds = 200
  tab = open_with(workspace)
  tab.click("Edit sweep")
  for (to, problem) in [
    ("0:09", "The range is backward."),
    ("1:51", "A sweep can have at most 101 values."),
    ("3:21", "Keep within 0:00–3:20."),
    ("soon", "Give two whole numbers, such as 0:20 and 1:20."),
  ] {
    enter(tab, "To, as a time", to)
    expect text_of(tab, "dialog .alert") == problem
  }

  tab.type("Vary", "Starting battery")
  enter(tab, "To, in percent", "101")
  expect text_of(tab, "dialog .alert") == "Keep within 0–100%."
  tab.press("escape")
  expect tab.is_disabled("Undo") and text_of(tab, ".swept").starts_with("Sweep 0:10–0:20")
}

test "expectations and a sweep are duplicated and downloaded" {
  (tab, other) = (open_with(with_sweep(0, :battery, 20, 50)), open_tab("/", browser: "other"))
  tab.click("Set up")
  tab.click("Duplicate")
  tab.press("escape")
  tab.click("Download")
  open_file(other, tab.downloads()[0].body)
  expect sweep_results(other, with_heading: true) == "{battery_sweep} | {battery_sweep}"
  expect verdicts(other, card(6)) == ["Battery stays above 0%: Met"]
}

test "Reset asks about a sweep or an expectation that's the only difference" {
  tab = open_tab("/")
  tab.click(each("Add sweep", "Add expectation"))
  tab.click("Save")
  tab.click("Reset")
  tab.click("Replace")
  expect sweep_results(tab, with_heading: true) == "" and verdicts(tab, card(1)).size == 1
}

fn range(tab: BrowserTab, unit: Str) -> (Text, Text) {
  (tab.value("From, {unit}"), tab.value("To, {unit}"))
}

test "the range starts over between the battery and an event, but not between two events" {
  tab = open_tab("/")
  tab.click("Add sweep")
  expect range(tab, "in percent") == ("0", "100")
  tab.type("Vary", "Start of Main aisle blocked (0:10–0:44)")
  expect range(tab, "as a time") == ("0:00", "1:29")
  tab.type("From, as a time", "5")
  tab.type("To, as a time", "0:20")
  tab.type("Vary", "Start of Person nearby (1:10–1:14)")
  expect range(tab, "as a time") == ("5", "0:20")
  tab.type("Vary", "Starting battery")
  expect range(tab, "in percent") == ("0", "100")
}

test "an event's range is offered with no more values than a sweep can have" {
  tab = open_tab("/")
  tab.click("Set up")
  enter(tab, "Length, in seconds", "240")
  tab.click("Add sweep")
  tab.type("Vary", "Start of Main aisle blocked (0:10–0:44)")
  expect range(tab, "as a time") == ("0:00", "1:40")
}
