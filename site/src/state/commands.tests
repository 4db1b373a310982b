import test_tabs { BrowserTab, css, open_tab, role, wait }
import ../helpers { delete_line, enter, goals, line, move_line, open_with, text_of, with_sweep }

with test_tabs

// Each of the four keys has to do its job, from whichever second is showing.
fn expect_keys_to_work(tab: BrowserTab) {
  start = tab.value("Time").to_int() else panic("the slider has a number")
  for pressed in [".", ".", ","] { tab.press(pressed) }
  expect tab.value("Time") == "{start + 1}"
  tab.press("k")
  wait(600ms)
  tab.press("k")
  expect tab.value("Time") == "{start + 3}" and tab.is_visible("Play")
  tab.press("?")
  expect tab.is_visible(role(:dialog, "How it works"))
  tab.click("Close")
}

test "the keys do what the help says, but not while a name is being typed" {
  tab = open_tab("/")
  tab.press("?")
  expect tab.is_visible(role(:dialog, "How it works"))
  tab.click("Close")
  for pressed in [".", ".", ","] { tab.press(pressed) }
  expect text_of(tab, ".clock") == "0:01"
  tab.press("k")
  wait(600ms)
  tab.press("k")
  expect text_of(tab, ".clock") == "0:03"

  tab.click(line("Deliver"))
  tab.press("alt+shift+up")
  expect goals(tab) == "Give way | Deliver | Recharge | Fetch"
  tab.press("ctrl+z")
  expect goals(tab) == "Give way | Recharge | Deliver | Fetch"
  tab.press_in("Name", "k")
  expect tab.is_visible("Play")
}

test "the keys play, step and open Help after a line is dragged or clicked" {
  tab = open_tab("/")
  if each(true, false) {
    tab.hover(line("Deliver"))
    tab.pointer_down()
    tab.point_at(line("Recharge"), 20.0, -3.0)
    tab.pointer_up()
    expect goals(tab) == "Give way | Deliver | Recharge | Fetch"
      and text_of(tab, ".clock") == "0:13"
  } else {
    tab.click(line("Deliver"))
  }

  selected = text_of(tab, "[aria-selected=true] .words")
  expect_keys_to_work(tab)
  expect text_of(tab, "[aria-selected=true] .words") == selected
}

test "so they do after a button that an edit disables or takes away" {
  tab = open_tab("/")
  if each(true, false) { move_line(tab, "Recharge", "up") } else { delete_line(tab, "Recharge") }

  expect_keys_to_work(tab)
}

test "they don't search the outline's lines, though other letters do" {
  tab = open_tab("/")
  tab.click(line("Fetch"))
  enter(tab, "Name", "Keep busy")
  tab.click(line("Give way"))
  for pressed in ["k", "k", "enter"] { tab.press(pressed) }
  expect text_of(tab, "[aria-selected=true] .words") == "Give way"
  for pressed in ["r", "enter"] { tab.press(pressed) }
  expect text_of(tab, "[aria-selected=true] .words") == "Recharge"
}

test "in a field they only type" {
  tab = open_tab("/")
  tab.click(line("Deliver"))
  tab.type("Name", "k.,?")
  tab.press("enter")
  wait(1s)
  expect goals(tab) == "Give way | Recharge | k.,? | Fetch"
  expect text_of(tab, ".clock") == "0:00"
    and tab.is_visible("Play")
    and tab.count(css("dialog")) == 0
}

test "wherever Tab goes, the keys step unless that's a field, and leave the focus where it is" {
  set_time_limit(10m)
  tab = open_with(with_sweep(0, :battery, 34, 35))
  tab.click("Put Deliver above Recharge")
  tab.click(line("Deliver"))
  tab.focus("Undo")
  field =
    css(":focus:is(select, input:not([type=range], [type=radio], [type=checkbox], [type=file]))")
  var stops = List<Text>()
  while stops.last() != "Leaking battery" {
    tab.press("tab")
    if tab.count(field) == 1 { continue }
    stop = tab.name_of(css(":focus"))
    tab.press(".")
    expect (stop, text_of(tab, ".clock")) == (stop, "0:14")
    tab.press(",")
    expect text_of(tab, ".clock") == "0:13" and tab.name_of(css(":focus")) == stop
    stops.push(stop)
  }

  expect ["Lines", "Delete line", "Time", "Person nearby from", "34%"].all(stop => stops.has(stop))
}
