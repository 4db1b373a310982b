import test_tabs { css, open_tab }
import ../helpers { goals, line, move_line, text_of }

with test_tabs

test "a move replays every situation, and goes to the first decision that changed" {
  tab = open_tab("/")
  move_line(tab, "Deliver", "up")
  expect goals(tab) == "Give way | Deliver | Recharge | Fetch"
  expect text_of(tab, ".verdict h2") == "Decisions changed in 2 of 5 situations"
  expect text_of(tab, ".first-change strong") == "First change at 0:13 | First change at 0:21"
  expect text_of(tab, ".open .was") == "Drive to the dock by main aisle"
  expect text_of(tab, ".open .now") == "Drive to packing by main aisle, continued"
  expect text_of(tab, ".reason") == "“Deliver” now gets a turn. “Recharge” is no longer tried."
  expect text_of(tab, ".clock") == "0:13"
  expect tab.texts(css(".tally"))[0].ends_with("lowest battery 4% (was 6%)")
}

test "a change in another situation is a click away" {
  tab = open_tab("/")
  tab.click("Ordinary shift")
  move_line(tab, "Deliver", "up")
  expect text_of(tab, ".clock") == "0:00"
  tab.click(css(".situation:last-child .first-change"))
  expect text_of(tab, ".stage h2") == "Leaking battery" and text_of(tab, ".clock") == "0:21"
  expect text_of(tab, ".reason") == "“Deliver” succeeds first. “Recharge” is no longer tried."
}

test "a line can be dragged into another branch, and Escape calls a drag off" {
  tab = open_tab("/")
  tab.point_at(line("Fetch"), 5.0, 5.0)
  tab.pointer_down()
  tab.point_at(line("Recharge"), 5.0, 0.0)
  tab.press("escape")
  tab.pointer_up()
  expect goals(tab) == "Give way | Recharge | Deliver | Fetch" and tab.is_disabled("Undo")

  tab.drag(line("Give way"), line("Fetch"))
  expect goals(tab) == "Recharge | Deliver | Fetch"
}

test "each edit is compared with the one before, unless that outline is pinned" {
  is_pinned = each(false, true)
  tab = open_tab("/")
  move_line(tab, "Deliver", "up")
  if is_pinned { tab.click("Pin the earlier outline") }
  move_line(tab, "Deliver", "down")
  expect text_of(tab, ".verdict h2")
    == if is_pinned { "No decision has changed" } else { "Decisions changed in 2 of 5 situations" }
}

test "a move can be undone and redone, and outlasts a reload" {
  tab = open_tab("/")
  move_line(tab, "Deliver", "up")
  tab.click("Undo")
  expect goals(tab) == "Give way | Recharge | Deliver | Fetch" and tab.is_disabled("Undo")
  expect text_of(tab, ".open .now") == "Drive to the dock by main aisle"
  tab.click("Redo")
  tab.reload()
  expect goals(tab) == "Give way | Deliver | Recharge | Fetch"
}

test "Undo can't erase what another tab has done" {
  (first, second) = (open_tab("/"), open_tab("/"))
  move_line(first, "Deliver", "up")
  move_line(second, "Fetch", "up")
  expect goals(first) == "Give way | Deliver | Fetch | Recharge" and first.is_disabled("Undo")
}

test "editing goes on when the browser can't save" {
  tab = open_tab("/")
  tab.set_storage_full(true)
  move_line(tab, "Deliver", "up")
  expect goals(tab) == "Give way | Deliver | Recharge | Fetch"
}
