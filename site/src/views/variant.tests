import json
import random
import test_tabs { BrowserTab, css, open_tab }
import ../helpers {
  card, finish_sweeps, go_to, lines_marked, open_with, saved_text, set_threshold, store, text_of,
  verdicts, with_sweep,
}
import ../rules/drawn { drawn_outline, drawn_situation }
import ../rules/situation { Situation }
import ../rules/sweep { Sweep }
import ../rules/trial { Trial, never_reached }
import ../rules/workspace { Workspace }

with test_tabs

const battery_sweep = with_sweep(0, :battery, 20, 50)

fn value(number: Int) -> Text { css(".value[value='{number}']") }

fn open_variant(workspace: Workspace, number: Int) -> BrowserTab {
  tab = open_with(workspace)
  finish_sweeps(tab)
  tab.click(value(number))
  tab
}

test "a variant opens at its earliest broken second, and saves nothing" {
  tab = open_variant(battery_sweep, 35)
  expect text_of(tab, ".variant h3") == "Variant: starting battery 35%"
  expect text_of(tab, ".clock") == "0:36" and tab.texts(css(".readings li"))[0] == "Battery 0%"
  expect verdicts(tab, ".variant") == ["Battery stays above 0%: Broken at 0:36"]
  expect text_of(tab, ".variant .tally") == "1 delivered · lowest battery 0%"
  expect verdicts(tab, card(1)) == ["Battery stays above 0%: Met"]
  expect saved_text(tab) == json.encode(battery_sweep) and tab.is_disabled("Undo")

  tab.click(value(42))
  expect text_of(tab, ".clock") == "0:00" and tab.texts(css(".readings li"))[0] == "Battery 42%"
}

test "it shows what the situation would if it were set up by hand, with its own first change" {
  var by_hand = battery_sweep
  by_hand.situations[0].battery = 34
  (tab, other) = (open_variant(battery_sweep, 34), open_with(by_hand, browser: "other"))
  for it in [tab, other] { it.click("Put Deliver above Recharge") }
  expect text_of(tab, ".clock") == "0:15"
  for selector in [".readings", ".narration", ".lane", ".change-badge", "tbody td"] {
    expect text_of(tab, selector) == text_of(other, selector)
  }

  for part in [".first-change", ".tally", ".judged"] {
    expect text_of(tab, ".variant {part}") == text_of(other, "{card(1)} {part}")
  }
}

test "Keep as a situation adds it with its expectations and no sweep, as one step" {
  tab = open_variant(battery_sweep, 35)
  tab.click("Keep as a situation")
  expect text_of(tab, ".stage h2") == "Blocked aisle, low battery at 35%"
  expect tab.texts(css(".readings li"))[0] == "Battery 35%" and tab.count(css(".variant")) == 0
  expect verdicts(tab, card(6)) == ["Battery stays above 0%: Broken at 0:36"]
  expect tab.count(css("{card(6)} .sweep")) == 0
  tab.click("Undo")
  expect saved_text(tab) == json.encode(battery_sweep) and tab.is_disabled("Undo")
}

test "it's kept under the longest name too, but not as a thirteenth situation" {
  var workspace = battery_sweep
  workspace.situations[0].name = "x".repeat(40)
  workspace.situations += List.filled(6, battery_sweep.situations[1])
  tab = open_variant(workspace, 35)
  tab.click("Keep as a situation")
  expect text_of(tab, ".stage h2") == "{"x".repeat(33)} at 35%"
  tab.click(value(36))
  expect tab.is_disabled("Keep as a situation")
}

test "an event's variant has that event moved, in a script that can't be edited" {
  tab = open_variant(with_sweep(2, :event(1), 0, 89), 21)
  expect text_of(tab, ".variant h3") == "Variant: Person nearby at 0:21–0:27"
  expect text_of(tab, ".times") == "0:15–0:19 | 0:21–0:27" and text_of(tab, ".clock") == "0:23"
  expect verdicts(tab, ".variant")[1] == "Hold still within 2 s of Person nearby: Broken at 0:23"
  controls = css(".event :is(button, input), [aria-label='Add event'], #situation-settings")
  expect tab.count(controls) == 0

  tab.click("Back")
  expect text_of(tab, ".times") == "0:15–0:19 | 0:58–1:04" and tab.count(controls) == 8
}

test "it stays open while the outline is edited, and that's undone" {
  tab = open_variant(battery_sweep, 35)
  set_threshold(tab, 20, 30)
  expect verdicts(tab, ".variant") == ["Battery stays above 0%: Met, Mended"]
  tab.click("Undo")
  expect verdicts(tab, ".variant") == ["Battery stays above 0%: Broken at 0:36, Newly broken"]
}

test "it's left by Back, by choosing a situation, and by a change to the situations" {
  set_time_limit(3m)
  tab = open_with(battery_sweep)
  for way_out in ["Back", "Blocked aisle, low battery", "Ordinary shift", "Remove sweep"] {
    tab.click(value(35))
    expect tab.is_checked(value(35)) and tab.count(css(".variant")) == 1
    tab.click(way_out)
    expect tab.count(css(".variant, .value:checked")) == 0
  }

  tab.click("Undo")
  expect tab.count(css(".variant")) == 0
  tab.click(value(35))
  store(tab, with_sweep(0, :event(0), 20, 50))
  expect tab.count(css(".variant")) == 0
}

test "a value is chosen by the keys, or from its neighbor" {
  tab = open_with(battery_sweep)
  finish_sweeps(tab)
  tab.press_in("Remove sweep", "tab")
  tab.press("space")
  expect text_of(tab, ".variant h3") == "Variant: starting battery 20%"
  expect tab.is_disabled("Previous value")
  for _ in 0..6 { tab.press("right") }
  expect text_of(tab, ".variant h3") == "Variant: starting battery 26%"
  expect tab.is_focused(value(26)) and tab.name_of(value(26)) == "26%"
  tab.click("Previous value")
  expect tab.is_checked(value(25))
  tab.click("Next value")
  expect tab.is_checked(value(26))
}

test "an action that only a variant reaches has its ordinary marks there, but not in the report" {
  set_time_limit(3m)
  drive = "Drive to packing by back aisle"
  tab = open_with(with_sweep(0, :battery, 0, 100))
  for (battery, second, mark) in [
    (100, 0, "not tried"),
    (100, 20, "holds control"),
    (100, 29, "succeeded at 0:29"),
    (35, 16, "interrupted"),
    (32, 20, "never reached"),
    (100, 20, "holds control"),
  ] {
    tab.click(value(battery))
    go_to(tab, second)
    expect lines_marked(tab, mark).contains(drive)
    expect tab.texts(css(".problems li")).has("1 action never reached")
    expect text_of(tab, ".unreached strong") == drive
  }

  tab.click("Back")
  expect lines_marked(tab, "never reached") == drive
}

fn marks_at(tab: BrowserTab, second: Int) -> List<Text> {
  go_to(tab, second)
  ["never", "not tried", "holds", "interrupted", "cut short", "succeeded", "failed", "out of"].map(
    mark => lines_marked(tab, mark, is_whole: false)
  )
}

test "every line is marked in a variant as it is once that's kept as a situation" {
  set_time_limit(10m)
  tab = open_tab("/")
  tab.resize(1280, 3200)
  var rng = random.new(1)
  var tried = 0
  while tried < 12 {
    // The saved robot is flat, and a case counts only if the variant reaches more than that does.
    (outline, charged) = (drawn_outline(edit rng), drawn_situation(edit rng))
    flat = Situation { ..charged, battery: 0, sweep: Sweep { subject: :battery, from: 0, to: 100 } }
    reached = Trial(outline, charged).reached
    if not never_reached(outline, [Trial(outline, flat)]).any(it => reached.has(it.id)) { continue }
    tried += 1

    store(tab, Workspace { outline, situations: [flat] })
    seconds = List.filled_by(3, _ => rng.below(flat.seconds))
    tab.click(value(charged.battery))
    in_variant = seconds.map(second => marks_at(tab, second))
    tab.click("Keep as a situation")
    expect in_variant == seconds.map(second => marks_at(tab, second))
  }
}

test "no run of clicks and keys breaks a page that has sweeps and a variant" {
  set_time_limit(5m)
  var workspace = with_sweep(2, :event(1), 20, 22)
  workspace.situations[0].sweep = with_sweep(0, :battery, 34, 35).situations[0].sweep
  open_variant(workspace, 21).run_random_steps(150)
}
