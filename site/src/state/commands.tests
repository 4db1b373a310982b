import test_tabs { BrowserTab, css, open_tab, role, wait }
import ../helpers { goals, line, text_of }

with test_tabs

// Each of the four keys has to do its job, from whichever second is showing.
fn expect_keys_to_work(tab: BrowserTab) {
  start = tab.value("Time").to_int() else panic("the slider has a number")
  for pressed in [".", ".", ","] { tab.press(pressed) }
  expect tab.value("Time") == "{start + 1}"
  tab.press("k")
  wait(600ms)
  tab.press("k")
  expect tab.value("Time") == "{start + 3}" and tab.is_visible("Play")
  tab.press("?")
  expect tab.is_visible(role(:dialog, "How it works"))
  tab.click("Close")
}

test "the keys play, step and open Help after a line is dragged or clicked" {
  tab = open_tab("/")
  if each(true, false) {
    tab.hover(line("Deliver"))
    tab.pointer_down()
    tab.point_at(line("Recharge"), 20.0, -3.0)
    tab.pointer_up()
    expect goals(tab) == "Give way | Deliver | Recharge | Fetch"
      and text_of(tab, ".clock") == "0:13"
  } else {
    tab.click(line("Deliver"))
  }

  selected = text_of(tab, "[aria-selected=true] .words")
  expect_keys_to_work(tab)
  expect text_of(tab, "[aria-selected=true] .words") == selected
}

test "in a field they only type" {
  tab = open_tab("/")
  tab.click(line("Deliver"))
  tab.type("Name", "k.,?")
  tab.press("enter")
  wait(1s)
  expect goals(tab) == "Give way | Recharge | k.,? | Fetch"
  expect text_of(tab, ".clock") == "0:00"
    and tab.is_visible("Play")
    and tab.count(css("dialog")) == 0
}
