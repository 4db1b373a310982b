import test_tabs { css, open_tab }
import ../helpers {
  enter, goals, line, move_line, open_with, place, set_threshold, text_of, with_sweep,
}

with test_tabs

test "an edit or its Undo that changes only other situations opens the first of them" {
  tab = open_tab("/")
  tab.click("Ordinary shift")
  set_threshold(tab, 20, 22)
  expect place(tab) == "Blocked aisle, low battery | 0:11"
  for button in ["Undo", "Redo"] {
    tab.click("Ordinary shift")
    tab.click(button)
    expect place(tab) == "Blocked aisle, low battery | 0:11"
  }
}

test "the open situation stays if it changes too, or if none does" {
  tab = open_tab("/")
  tab.click("Leaking battery")
  move_line(tab, "Deliver", "up")
  expect place(tab) == "Leaking battery | 0:21"
  tab.click("Ordinary shift")
  tab.click(line("Fetch"))
  enter(tab, "Name", "Collect")
  expect place(tab) == "Ordinary shift | 0:00"
}

test "a variant stays open though the edit changes only other situations" {
  tab = open_with(with_sweep(1, :battery, 99, 100))
  tab.click(css(".value[value='99']"))
  move_line(tab, "Deliver", "up")
  expect place(tab) == "Ordinary shift | 0:00" and tab.count(css(".variant")) == 1
}

test "with an outline pinned, it's still this edit's own change that opens a situation" {
  tab = open_tab("/")
  move_line(tab, "Deliver", "up")
  tab.click("Pin the earlier outline")
  tab.click("Ordinary shift")
  tab.click(line("Fetch"))
  enter(tab, "Name", "Collect")
  expect place(tab) == "Ordinary shift | 0:00"
  move_line(tab, "Deliver", "down")
  expect text_of(tab, ".headline h2") == "No decision has changed"
  expect place(tab) == "Blocked aisle, low battery | 0:13"
}

test "a line can be dragged into another branch, and Escape calls a drag off" {
  tab = open_tab("/")
  tab.point_at(line("Fetch"), 5.0, 5.0)
  tab.pointer_down()
  tab.point_at(line("Recharge"), 5.0, 0.0)
  tab.press("escape")
  tab.pointer_up()
  expect goals(tab) == "Give way | Recharge | Deliver | Fetch" and tab.is_disabled("Undo")

  tab.drag(line("Give way"), line("Fetch"))
  expect goals(tab) == "Recharge | Deliver | Fetch"
}
