import test_tabs { css, open_tab }
import ../helpers { move_line, text_of }

with test_tabs

test "the record lists each action, and leads to its second" {
  tab = open_tab("/")
  expect tab.texts(css("tbody td"))[10..20] == [
    "0:11", "Drive to packing by main aisle", "Deliver", "2", "Interrupted, stopped at 0:14",
    "0:14", "Drive to the dock by main aisle", "Recharge", "1", "Failed",
  ]
  expect tab.count(css("tbody tr")) == 16 and tab.texts(css("tbody td")).last() == "Still going"
  tab.click("Go to 0:32")
  expect text_of(tab, ".control") == "Recharge › Charge for 20 s"
  expect text_of(tab, "tbody [aria-current=true]") == "0:32"
}

test "the same outline gives the same record after other edits, and after a reload" {
  tab = open_tab("/")
  first = text_of(tab, "tbody td")
  move_line(tab, "Deliver", "up")
  expect text_of(tab, "tbody td") != first
  move_line(tab, "Recharge", "up")
  expect text_of(tab, "tbody td") == first
  tab.reload()
  expect text_of(tab, "tbody td") == first
}

test "the last edit is shown as a diff" {
  tab = open_tab("/")
  tab.click("What was edited")
  expect tab.is_visible("Edit the outline, and the lines that differ show here.")
  tab.click("Make Recharge recheck the battery")
  expect tab.has_text(css(".details"), "Recharge (sequence, rechecks)")
  expect tab.has_text(css(".details"), "Recharge (sequence)")
}
