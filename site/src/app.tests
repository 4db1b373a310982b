import test_tabs { css, open_tab, wait }
import ./helpers {
  bars, enter, go_to, goals, limit_field, lines_marked, open_with, text_of, verdicts,
}
import ./rules/notation
import ./rules/outline { Node, Outline }
import ./rules/situation { Event, Situation }
import ./rules/workspace { Workspace }

with test_tabs

test "a situation plays, pauses and stops at its end" {
  tab = open_tab("/")
  expect tab.texts(css(".readings li")) == ["Battery 32%", "0 delivered"]
  tab.click("Play")
  wait(2600ms)
  tab.click("Pause")
  wait(5s)
  expect tab.texts(css(".clock")) == ["0:10"]
  expect tab.texts(css(".readings li")) == ["Battery 22%", "0 delivered", "Main aisle blocked"]

  tab.type("Speed", "10×")
  tab.click("Play")
  wait(9s)
  expect tab.texts(css(".clock")) == ["1:29"] and tab.is_visible("Play")
  tab.click("On a second")
  expect tab.texts(css(".clock")) == ["1:29"]
  tab.click("Play")
  expect tab.texts(css(".clock")) == ["0:00"]
}

test "each situation says how it turned out, and opens at its start" {
  tab = open_tab("/")
  expect tab.texts(css(".tally"))[..2]
    == ["2 delivered · lowest battery 1%", "3 delivered · lowest battery 25%"]
  tab.click("On a second")
  tab.click("Slippery totes")
  expect tab.texts(css(".stage h2")) == ["Slippery totes"] and tab.texts(css(".clock")) == ["0:00"]
  expect tab.texts(css(".readings li")) == ["Battery 75%", "0 delivered", "Slippery totes"]
}

test "the outline shows who holds control, and what it interrupts" {
  tab = open_tab("/")
  expect text_of(tab, ".in-control .words")
    == "Fetch | Reach the shelf | Drive to the shelf by main aisle"
  expect text_of(tab, ".story") == "If this fails, it tries “Drive to the shelf by back aisle”."
  expect text_of(tab, ".interrupted .words") == ""

  go_to(tab, 13)
  expect text_of(tab, ".control") == "Recharge › Reach the dock › Drive to the dock by main aisle"
  expect text_of(tab, ".story")
    == "Interrupts “Drive to packing by main aisle” in “Deliver”. Waits for the wheels to stop."
  expect text_of(tab, ".interrupted .words")
    == "Deliver | Reach packing | Drive to packing by main aisle"

  go_to(tab, 18)
  expect text_of(tab, ".in-control .words")
    == "Recharge | Reach the dock | Drive to the dock by back aisle"
  expect lines_marked(tab, "failed at 0:18") == "Give way | Person nearby?"
  expect lines_marked(tab, "failed at 0:15") == "Drive to the dock by main aisle"
  expect lines_marked(tab, "succeeded at 0:13") == "Battery below 20%?"
}

// Recharge waits for the wheels at 0:13, and reaches the dock at 0:32.
test "a goal is shown as interrupted even if none of its actions was working" {
  (arrival, story, marked) = each(
    (32, "Interrupts “Recharge”.", "Recharge"),
    (
      14,
      "Interrupts “Drive to the dock by main aisle” in “Recharge”.",
      "Recharge | Reach the dock | Drive to the dock by main aisle",
    ),
  )

  tab = open_tab("/")
  tab.type("Person nearby from", "{arrival}")
  go_to(tab, arrival)
  expect text_of(tab, ".interrupted .words") == marked
  expect text_of(tab, ".story") == "{story} When this is done, it tries “Hold still for 4 s”."
}

test "an interruption near the end of the longest situation is shown with its stop" {
  outline = Outline([
    notation.sequence("Unload", [notation.when(:person_nearby), notation.chore(:pick_up, 9)]),
    notation.sequence("Load", [notation.when(:order_waiting), notation.chore(:pick_up, 8)]),
  ])
  events: List<Event> = [
    Event { trouble: :no_orders, from: 0, until: 230 },
    Event { trouble: :person_nearby, from: 235, until: 240 },
  ]

  situation = Situation { seconds: 240, start: :shelf, events }
  tab = open_with(Workspace { outline, situations: [situation] })
  tab.reload()
  expect bars(tab, "Lift") == [
    "Pick up tote for 8 s, 3:50–3:55, interrupted",
    "Stopping, 3:55–3:57",
    "Pick up tote for 9 s, 3:57–4:00, unfinished",
  ]
  expect tab.texts(css("tbody td")) == [
    "3:50", "Pick up tote for 8 s", "Load", "5", "Interrupted, stopped at 3:57",
    "3:57", "Pick up tote for 9 s", "Unload", "3", "Still going",
  ]

  go_to(tab, 236)
  expect text_of(tab, ".story") == "Waits for the lift to stop."
  expect text_of(tab, ".interrupted .words") == "Load | Pick up tote for 8 s"
  expect text_of(tab, ".in-control .words") == "Unload | Pick up tote for 9 s"
}

test "an action that can't fail says what follows it" {
  tab = open_tab("/")
  go_to(tab, 71)
  expect text_of(tab, ".story") == "When this is done, it tries “Hold still for 4 s”."
}

test "a goal's last action says that the goal will succeed" {
  tab = open_tab("/")
  go_to(tab, 73)
  expect text_of(tab, ".story")
    == "When this is done, “Give way” succeeds, and the robot rests for a second."
}

test "a second with no action says why" {
  tab = open_tab("/")
  tab.click("Slippery totes")
  go_to(tab, 10)
  expect text_of(tab, ".story") == "If this fails, it tries “Grip” again."
  go_to(tab, 11)
  expect text_of(tab, ".story") == "Try 1 has failed. The next one starts in a second."

  tab.click("Ordinary shift")
  go_to(tab, 11)
  expect lines_marked(tab, "succeeded at 0:11") == "Carrying a tote? | Pick up tote for 3 s"
  go_to(tab, 21)
  expect text_of(tab, ".control") == "Nothing holds control"
  expect text_of(tab, ".story")
    == "“Deliver” has succeeded, so no later goal is tried in this second."
  go_to(tab, 44)
  expect text_of(tab, ".story") == "Every goal has failed."
}

test "the page fits a phone, a tablet and a laptop" {
  tab = open_tab("/")
  tab.resize(each(360, 820, 1280), 720)
  tab.click("Make Recharge recheck the battery")
  tab.click(css(".line .words", text: "Grip"))
  expect not tab.overflows_horizontally(css("html"))
  expect not tab.bounding_box(css(".outline")).overlaps(tab.bounding_box(css(".timeline")))
}

// Each outline has a hundred lines, which are all tried in every second.
fn largest(is_deep: Bool) -> Workspace {
  var nodes: List<Node> = [notation.chore(:hold_still, 1)]
  for _ in 1..100 {
    nodes = if is_deep {
      [notation.fallback("", nodes, rechecks: true)]
    } else {
      [notation.when(:carrying)] + nodes
    }
  }

  situation = Situation {
    seconds: 240,
    events: List.filled(12, Event { trouble: :battery_leak, from: 0, until: 240 }),
  }

  Workspace { outline: Outline(nodes), situations: List.filled(12, situation) }
}

test "the largest workspace opens, and can be edited" {
  set_time_limit(5m)
  tab = open_with(largest(each(false, true)))
  expect tab.is_disabled("Full at 100 lines") and tab.is_disabled("Add event")
  tab.click(css("[role=treeitem][aria-level='1'][aria-posinset='1'] .words"))
  tab.click("Delete line")
  expect tab.is_enabled("Add line")
  tab.click("Undo")
  go_to(tab, 239)
  expect text_of(tab, ".clock") == "3:59" and tab.is_disabled("Full at 100 lines")
  tab.click("Reset")
  tab.click("Replace")
  expect goals(tab) == "Give way | Recharge | Deliver | Fetch"
}

test "so can one with 99 nested limits that all run out together" {
  set_time_limit(5m)
  var node = notation.chore(:hold_still, 60)
  for _ in 1..100 { node = notation.within(5, notation.retry("", 9, [node])) }
  tab = open_with(Workspace { ..largest(true), outline: Outline([node]) })
  go_to(tab, 239)
  expect text_of(tab, ".story") == "“Retry” is out of time. ".repeat(99) + "Every goal has failed."
  tab.click(css("[role=treeitem][aria-level='1'] .words"))
  enter(tab, limit_field, "4")
  expect text_of(tab, ".clock") == "0:04" and text_of(tab, ".reason") == "“Retry” is out of time."
}

test "no run of clicks and keys breaks the page" {
  set_time_limit(5m)
  open_tab("/").run_random_steps(150)
}

test "the example in README.md runs as shown" {
  tab = open_tab("/")
  expect text_of(tab, ".headline h2") == "Move a line to see what changes"
  tab.click("Put Deliver above Recharge")
  expect text_of(tab, ".headline h2") == "Decisions changed in 2 of 5 situations"
  expect text_of(tab, ".open .name") == "Blocked aisle, low battery"
  expect tab.texts(css(".open .first-change > *")) == [
    "First change at 0:13",
    "Before",
    "Drive to the dock by main aisle",
    "Now",
    "Drive to packing by main aisle, continued",
    "“Deliver” now gets a turn. “Recharge” is no longer tried.",
  ]
  expect verdicts(tab, ".open") == ["Battery stays above 0%: Broken at 0:33, Newly broken"]

  tab.click("Broken at 0:33")
  expect text_of(tab, ".clock") == "0:33" and tab.texts(css(".readings li"))[0] == "Battery 0%"
  tab.click("Undo")
  expect verdicts(tab, ".open") == ["Battery stays above 0%: Met, Mended"]
}
