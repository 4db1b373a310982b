// A branch's time limit, from the form that sets it to all that the page then shows.
import json
import test_tabs { BrowserTab, css, open_tab }
import ./helpers {
  add_line, bars, card, enter, go_to, limit_field, line, lines_marked, open_with, place, set_limit,
  store_text, sweep_results, text_of, verdicts, with_sweep,
}
import ./rules/notation { chore, drive, fallback, within }
import ./rules/outline { Outline }
import ./rules/sample
import ./rules/workspace { Workspace }

with test_tabs

// Returns the record's row that starts at this time, without its goal.
fn row(tab: BrowserTab, start: Str) -> Text {
  cells = tab.texts(css("tbody tr:has([aria-label='Go to {start}']) td"))
  [_, action, _, seconds, ending] = cells[..] else return "No action starts then."
  "{action}, {seconds}, {ending}"
}

test "Grip gives up after 5 s, and the robot calls for help" {
  tab = open_tab("/")
  set_limit(tab, "Grip", "5")
  expect text_of(tab, ".limited") == "3 tries, within 5 s"
  expect text_of(tab, ".headline h2") == "Decisions changed in 1 of 5 situations"
  expect place(tab) == "Slippery totes | 0:13"
  expect text_of(tab, ".reason")
    == "In “Get a tote”: “Grip” is out of time. “Call for help for 5 s” now gets a turn."
  expect row(tab, "0:12") == "Pick up tote for 3 s, 1, Out of time"
  expect row(tab, "0:13") == "Call for help for 5 s, 5, Succeeded"
  expect bars(tab, "Lift")[1..3]
    == ["Pick up tote for 3 s, 0:12–0:13, out of time", "Stopping, 0:13–0:15"]
  expect lines_marked(tab, "out of time at 0:13") == "Grip"
  expect lines_marked(tab, "cut short") == "Pick up tote for 3 s"
  expect text_of(tab, ".in-control .words") == "Fetch | Get a tote | Call for help for 5 s"
  expect text_of(tab, ".story").starts_with("“Grip” is out of time. When this is done, ")

  go_to(tab, 12)
  expect text_of(tab, ".story")
    == "When “Grip” reaches its limit at 0:13, it tries “Call for help for 5 s”."
  go_to(tab, 14)
  expect text_of(tab, ".story").starts_with("When this is done, ")
}

test "a limit is compared, undone, kept through a reload and cleared" {
  tab = open_tab("/")
  tab.click("Slippery totes")
  original = text_of(tab, "tbody td")
  set_limit(tab, "Grip", "5")
  limited = text_of(tab, "tbody td")
  tab.click("Undo")
  expect text_of(tab, "tbody td") == original and tab.value(limit_field) == ""
  tab.click("Redo")
  tab.click("What was edited")
  expect tab.has_text(css(".details"), "Grip (3 tries, within 5 s)")

  tab.reload()
  tab.click("Slippery totes")
  tab.click(line("Grip"))
  expect text_of(tab, "tbody td") == limited and tab.value(limit_field) == "5"
  enter(tab, limit_field, "")
  expect text_of(tab, "tbody td") == original and text_of(tab, ".limited") == ""
}

test "a limit is from 1 to 120 s, and any other entry leaves it as it was" {
  set_time_limit(3m)
  tab = open_tab("/")
  for limit in ["", "1", "120"] {
    set_limit(tab, "Grip", limit)
    for refused in ["0", "121", "-1", "2.5"] {
      set_limit(tab, "Grip", refused)
      expect text_of(tab, ".limited") == if limit == "" { "" } else { "3 tries, within {limit} s" }
    }
  }
}

test "a branch keeps its limit when its kind changes, and a new one has none" {
  tab = open_tab("/")
  set_limit(tab, "Grip", "5")
  tab.type("Kind", "Fallback")
  add_line(tab, "Goal")
  expect text_of(tab, ".limited") == "fallback, within 5 s" and tab.value(limit_field) == ""
}

test "older work opens with no limits, and work with an impossible one is refused" {
  (limit, goal) = each(("", "Old"), (`,"limit":0`, "Give way"), (`,"limit":121`, "Give way"))
  outline = json.encode(Outline([within(7, fallback("Old", []))]))
  expect outline.contains(`,"limit":7`)
  tab = open_tab("/")
  situations = json.encode(sample.workspace().situations)
  saved = `{"outline":` + outline.replace(`,"limit":7`, limit) + `,"situations":` + situations + "}"
  store_text(tab, saved)
  tab.reload()
  expect tab.texts(css(".line .words"))[0] == goal and text_of(tab, ".limited") == ""
}

test "with 3 s, a pick-up that ends as Grip is due succeeds or fails as usual" {
  tab = open_tab("/")
  set_limit(tab, "Grip", "3")
  expect text_of(tab, "{card(2)} .first-change") == ""
  expect place(tab) == "Slippery totes | 0:11"
  expect row(tab, "0:08") == "Pick up tote for 3 s, 3, Failed"
  expect row(tab, "0:11") == "Call for help for 5 s, 5, Succeeded"
  expect lines_marked(tab, "out of time at 0:11") == "Grip"
  go_to(tab, 8)
  expect text_of(tab, ".story") == "If this fails, it tries “Call for help for 5 s”."
}

test "with 2 s, no tote is ever picked up" {
  tab = open_tab("/")
  set_limit(tab, "Grip", "2")
  expect text_of(tab, "{card(2)} .first-change strong") == "First change at 0:10"
  expect text_of(tab, "{card(2)} .tally").starts_with("0 delivered")
  expect verdicts(tab, card(2)) == ["Delivers at least 3: Broken at 1:29, Newly broken"]
}

test "a sweep is rerun with the limit" {
  tab = open_with(with_sweep(1, :battery, 99, 100))
  expect sweep_results(tab) == "Holds at all 2"
  set_limit(tab, "Grip", "2")
  expect sweep_results(tab) == "Breaks at 2 of 2: 99–100% | Newly breaking: 99–100%"
}

test "a goal that's out of time gives way to the next" {
  tab = open_tab("/")
  set_limit(tab, "Recharge", "30")
  expect place(tab) == "Blocked aisle, low battery | 0:43"
  expect row(tab, "0:32") == "Charge for 20 s, 11, Out of time"
  expect row(tab, "0:43").starts_with("Drive to packing by main aisle, ")
  expect tab.texts(css(".readings li"))[0] == "Battery 34%"
  expect text_of(tab, "{card(1)} .tally").starts_with("1 delivered")
}

test "a goal that starts afresh gets its whole time again" {
  tab = open_tab("/")
  set_limit(tab, "Deliver", "10")
  expect text_of(tab, ".headline h2") == "No decision has changed"
  tab.click("People on the floor")
  expect bars(tab, "Deliver")[..2] == ["0:11–0:15", "0:22–0:28"]
  go_to(tab, 28)
  expect lines_marked(tab, "succeeded at 0:28").starts_with("Deliver | ")
}

test "an action whose turn comes as its branch is due is tried, but never works" {
  tab = open_tab("/")
  tab.click("People on the floor")
  set_limit(tab, "Give way", "2")
  expect place(tab) == "People on the floor | 0:17"
  expect lines_marked(tab, "out of time at 0:17") == "Give way"
  expect row(tab, "0:15") == "Sound horn for 2 s, 2, Succeeded"
  expect row(tab, "0:17").starts_with("Drive to packing by main aisle, 1, ")
  expect row(tab, "0:18").starts_with("Sound horn for 2 s, ")
  expect verdicts(tab, card(3)) == [
    "Never drives near a person: Broken at 0:17, Newly broken",
    "Hold still within 2 s of Person nearby: Broken at 0:17, Newly broken",
  ]
  expect text_of(tab, ".workless strong") == "Hold still for 4 s"
}

test "a fallback that's out of time doesn't try its other child" {
  either_aisle = fallback("", [drive(:shelf), drive(:shelf, aisle: :back)])
  outline = Outline([fallback("", [within(5, either_aisle), chore(:call_for_help, 5)])])
  tab = open_with(Workspace { outline, situations: [sample.workspace().situations[1]] })
  expect row(tab, "0:00") == "Drive to the shelf by main aisle, 5, Out of time"
  expect row(tab, "0:05") == "Call for help for 5 s, 5, Succeeded"
  expect row(tab, "0:11") == "Drive to the shelf by main aisle, 3, Succeeded"
  expect text_of(tab, ".unreached strong") == "Drive to the shelf by back aisle"
}

test "a limit takes no room from its branch's name, and stays within its row" {
  tab = open_tab("/")
  tab.resize(each(360, 1280), 720)
  set_limit(tab, "Reach the shelf", "120")
  tab.click("Recheck from the top every second")
  (limit, around) =
    (tab.bounding_box(css(".limited")), tab.bounding_box(css("[role=treeitem]:has(.limited)")))
  expect not tab.overflows_horizontally(line("Reach the shelf"))
  expect around.y <= limit.y and limit.y + limit.height <= around.y + around.height
}

test "the help explains the limit" {
  tab = open_tab("/")
  tab.click("Help")
  expect tab.has_text(css(".help"), "Any branch can have a time limit of 1 to 120 seconds.")
  expect tab.has_text(css(".help"), "If it would go on, it's out of time and fails instead")
}
