import test_tabs { css, open_tab, role }
import ../helpers { add_line, bars, delete_line, enter, goals, line, text_of }

with test_tabs

test "a goal is built from nothing, and takes control" {
  tab = open_tab("/")
  add_line(tab, "Goal")
  enter(tab, "Name", "Announce")
  for _ in 0..4 { tab.click("Move up") }
  expect goals(tab) == "Announce | Give way | Recharge | Deliver | Fetch"
    and tab.is_disabled("Move up")

  add_line(tab, "Condition")
  tab.type("Condition", "Battery below")
  tab.click("Ask the opposite")
  enter(tab, "Percent", "32")
  add_line(tab, "Drive")
  tab.type("To", "the dock")
  tab.type("Aisle", "back")
  add_line(tab, "Timed action")
  tab.type(role(:field, "Action"), "Sound horn")
  enter(tab, role(:field, "Seconds"), "7")
  expect tab.texts(css(".line .words"))[..4] == [
    "Announce",
    "Battery at least 32%?",
    "Drive to the dock by back aisle",
    "Sound horn for 7 s",
  ]
  expect bars(tab, "Announce")[0] == "0:00–0:09"
}

test "a branch changes its kind and keeps its lines" {
  tab = open_tab("/")
  tab.click("Slippery totes")
  tab.click(line("Grip"))
  enter(tab, "Tries", "1")
  expect text_of(tab, ".open .now") == "Call for help for 5 s" and text_of(tab, ".clock") == "0:11"
  tab.type("Kind", "Fallback")
  expect text_of(tab, ".headline h2") == "No decision has changed"
  expect tab.is_visible(line("Pick up tote for 3 s"))
}

test "a number that's blank or out of range changes nothing" {
  tab = open_tab("/")
  tab.click(line("Charge for 20 s"))
  enter(tab, role(:field, "Seconds"), each("", "0", "61", "2.5"))
  tab.click(line("Sound horn for 2 s"))
  expect tab.value(role(:field, "Seconds")) == "2" and tab.is_disabled("Undo")
}

test "a name that's half typed goes to its own line when another is chosen" {
  tab = open_tab("/")
  tab.click(line("Recharge"))
  tab.type("Name", "Top up")
  tab.click(line("Deliver"))
  expect goals(tab) == "Give way | Top up | Deliver | Fetch" and tab.value("Name") == "Deliver"
  tab.click("Undo")
  expect goals(tab) == "Give way | Recharge | Deliver | Fetch"
}

test "a line moves out of a branch and back in" {
  tab = open_tab("/")
  tab.click(line("Charge for 20 s"))
  tab.click("Move out of its branch")
  expect goals(tab) == "Give way | Recharge | Charge for 20 s | Deliver | Fetch"
  tab.click("Move into the branch above")
  expect goals(tab) == "Give way | Recharge | Deliver | Fetch"
}

test "every goal can be deleted, and brought back" {
  tab = open_tab("/")
  for goal in ["Give way", "Recharge", "Deliver", "Fetch"] { delete_line(tab, goal) }

  expect tab.count(css(".line")) == 0 and tab.count(css(".inspector")) == 0
  expect tab.is_visible("The outline is empty. Add a goal to begin.")
  expect text_of(tab, ".story") == "The outline has no goals."
  tab.click("Undo")
  expect goals(tab) == "Fetch" and tab.count(css(".line")) == 9
}
