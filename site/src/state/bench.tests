import test_tabs { open_tab }
import ../helpers { delete_line, goals, move_line, text_of }

with test_tabs

test "a move can be undone and redone, and outlasts a reload" {
  tab = open_tab("/")
  move_line(tab, "Deliver", "up")
  tab.click("Undo")
  expect goals(tab) == "Give way | Recharge | Deliver | Fetch" and tab.is_disabled("Undo")
  expect text_of(tab, ".open .now") == "Drive to the dock by main aisle"
  tab.click("Redo")
  tab.reload()
  expect goals(tab) == "Give way | Deliver | Recharge | Fetch"
}

test "Undo keeps the last 200 steps" {
  set_time_limit(10m)
  (presses, goals_at_last) =
    each((199, "Give way | Recharge | Deliver | Fetch"), (200, "Give way | Recharge | Deliver"))

  tab = open_tab("/")
  delete_line(tab, "Fetch")
  tab.focus("Main aisle blocked until")
  for press in 0..presses {
    tab.press(if press % 2 == 0 { "right" } else { "left" })
  }

  for _ in 0..200 { tab.click("Undo") }
  expect tab.is_disabled("Undo") and goals(tab) == goals_at_last
  expect text_of(tab, ".times") == "0:10–0:44 | 1:10–1:14"
}
