import test_tabs { BrowserTab, css, open_tab, role, wait }
import ../helpers {
  event_row, finish_sweeps, line, low_handle, open_with, saved_text, text_of, with_sweep,
}

with test_tabs

test "a click on a card keeps the percent that was being typed, and opens the card" {
  (width, height) = each((1440, 900), (1280, 720))
  tab = open_tab("/")
  tab.resize(width, height)
  tab.click(line("Battery below 20%?"))
  tab.type("Percent", "40")
  tab.click("Slippery totes")
  expect tab.is_visible(line("Battery below 40%?"))
  expect text_of(tab, ".stage h2") == "Slippery totes"
  expect text_of(tab, ".headline h2") == "Decisions changed in 5 of 5 situations"
}

type Pointer = mouse | finger

// These are all the page's typed fields. An entry with no line is made in Set up.
table Typing | line: Text?          | field: Str                     | text: Str {
  percent    | "Battery below 20%?" | "Percent"                      | "10"
  seconds    | "Charge for 20 s"    | "Seconds"                      | "1"
  name       | "Recharge"           | "Name"                         | "Top up at the dock"
  tries      | "Grip"               | "Tries"                        | "1"
  limit      | "Recharge"           | "Time limit, in seconds"       | "30"
  title      | none                 | "Situation name"               | "A name so long that it takes two lines"
  battery    | none                 | "Starting battery, in percent" | "100"
  length     | none                 | "Length, in seconds"           | "20"
}

fn start_typing(tab: BrowserTab, typing: Typing) {
  tab.click(if typing.line is some(words) { line(words) } else { "Set up" })
  tab.type(role(:field, typing.field), typing.text)
}

// Unlike `click`, this doesn't mind if the target is gone by the time that it's let go.
fn press_and_let_go(tab: BrowserTab, pointer: Pointer, target: Str) {
  tab.hover(target)
  match pointer {
    :mouse => tab.pointer_down()
    :finger => tab.finger_down(target, 8.0, 8.0)
  }

  wait(100ms)
  match pointer {
    :mouse => tab.pointer_up()
    :finger => tab.finger_up()
  }
}

// The click has to do what it would after Enter, and nothing if its target is gone by then.
fn expect_as_after_enter(
  first_edit: Str?,
  typing: Typing,
  target: Str,
  pointer: Pointer = :mouse,
  width: Int = 1440,
) {
  (hasty, careful) = (open_tab("/"), open_tab("/", browser: "careful"))
  for tab in [hasty, careful] {
    tab.resize(width, 900)
    if first_edit is some(label) { tab.click(label) }
    start_typing(tab, typing)
  }

  press_and_let_go(hasty, pointer, target)
  careful.press("enter")
  press_and_let_go(careful, pointer, if careful.count(target) == 1 { target } else { css("h1") })
  expect saved_text(hasty) == saved_text(careful)
  expect outcome(hasty) == outcome(careful)
}

fn outcome(tab: BrowserTab) -> List<Text> {
  [
    ".stage h2",
    ".clock",
    ".line .words",
    "[aria-selected=true] .words",
    ".report",
    ".details",
    "[aria-label=Situation]",
    "dialog",
  ].map(selector => text_of(tab, selector))
}

const dithering = "Make Recharge recheck the battery"
const stranding = "Put Deliver above Recharge"

test "a click on a card ends typing in any field, and opens that card" {
  set_time_limit(5m)
  expect_as_after_enter(dithering, each(Typing.all), "Leaking battery")
}

test "a click that ends typing does the same as after Enter, on anything in the report" {
  set_time_limit(10m)
  (first_edit, target) = each<(Text?, Text)>(
    (dithering, css(".headline label")),
    (dithering, "New situation"),
    (dithering, css(".open .first-change")),
    (dithering, css(".situation:last-child .first-change")),
    (dithering, css(".finding.warning", showing: "in 1:05")),
    (dithering, css(".unreached button", showing: "Drive to packing by back aisle")),
    (stranding, css(".situation:first-of-type button.finding.danger")),
    ("Charge before reaching the dock", css(".workless button", text: "Charge for 20 s")),
    (none, css(".experiments button", text: stranding)),
  )

  expect_as_after_enter(first_edit, each(Typing.percent, Typing.battery), target)
}

test "so it does on a card's verdict, and on the buttons that edit what it expects" {
  set_time_limit(5m)
  (typing, target) = each<(Typing, Text)>(
    (:percent, css(".situation:first-of-type .broken")),
    (:battery, "Remove Battery stays above 0%"),
    (:battery, "Add sweep"),
  )

  expect_as_after_enter(stranding, typing, target)
}

test "a click on a sweep's value keeps the entry, and opens the variant" {
  tab = open_with(with_sweep(0, :battery, 20, 50))
  finish_sweeps(tab)
  start_typing(tab, each(Typing.length, Typing.percent))
  press_and_let_go(tab, :mouse, css(".value[value='35']"))
  expect text_of(tab, ".variant h3") == "Variant: starting battery 35%"
  tab.click("Undo")
  expect tab.is_disabled("Undo") and tab.is_enabled("Redo")
}

// There the report is under the timeline, which an entry can make taller or shorter.
test "so it does in a narrow window, and with a finger" {
  set_time_limit(10m)
  (pointer, width) = each((Pointer.mouse, 820), (Pointer.finger, 1440), (Pointer.finger, 390))
  target = each("Slippery totes", css(".situation:first-of-type button.finding.danger"))
  expect_as_after_enter(
    stranding,
    each(Typing.percent, Typing.battery),
    target,
    pointer: pointer,
    width: width,
  )
}

test "so it does on the buttons that the timeline pushes down" {
  set_time_limit(5m)
  target = each("What was edited", "Go to 0:08")
  expect_as_after_enter(none, :percent, target)
}

test "an entry stays in its field during a press, and is kept if that comes to no click" {
  tab = open_tab("/")
  start_typing(tab, :percent)
  tab.hover("Slippery totes")
  tab.pointer_down()
  expect tab.value("Percent") == "10"
  tab.point_at(css("h1"), 5.0, 5.0)
  tab.pointer_up()
  expect tab.is_visible(line("Battery below 10%?"))
  expect text_of(tab, ".stage h2") == "Blocked aisle, low battery"
}

test "an entry in Set up is kept when a touch comes to no tap" {
  tab = open_tab("/")
  start_typing(tab, :battery)
  if each(false, true) {
    tab.finger_down("Slippery totes", 8.0, 8.0)
    tab.cancel_touch()
  } else {
    // Undo is in the toolbar's corner, and is disabled.
    tab.finger_down(css(".toolbar"), 12.0, 12.0)
    tab.finger_up()
    wait(tap_delay)
  }

  expect tab.texts(css(".readings li"))[0] == "Battery 100%"
}

test "a click that ends the typing of a number that's refused still does what it's aimed at" {
  tab = open_tab("/")
  tab.resize(1440, 900)
  tab.click(line("Battery below 20%?"))
  tab.type("Percent", "400")
  tab.click(css(".unreached button"))
  expect tab.value("Aisle") == "back" and tab.is_disabled("Undo")
}

// This entry changes nothing in the ordinary shift, so it opens another situation.
test "a press on an event doesn't reach another situation's, when the entry opens that one" {
  tab = open_tab("/")
  tab.click("Ordinary shift")
  start_typing(tab, :percent)
  if each(true, false) {
    press_and_let_go(tab, :mouse, "Remove No orders")
  } else {
    tab.point_at(event_row("No orders"), low_handle(tab, 40), 12.0)
    tab.pointer_down()
    tab.point_at(css(".stage h2"), 5.0, 5.0)
    tab.pointer_up()
  }

  expect text_of(tab, ".stage h2") == "Blocked aisle, low battery"
  expect text_of(tab, ".times") == "0:10–0:44 | 1:10–1:14"
}
