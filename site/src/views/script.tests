import random
import test_tabs { BrowserTab, css, open_blank_tab, open_tab, role }
import ../helpers { bars, card, enter, go_to, move_line, saved_work, store, text_of }
import ../rules/sample
import ../rules/situation { Event, Situation }

with test_tabs

test "a new situation is set up and scripted, and outlasts a reload" {
  tab = open_tab("/")
  tab.click("New situation")
  enter(tab, "Situation name", "Dead charger")
  enter(tab, "Starting battery, in percent", "10")
  tab.type("Starts at", "the dock")
  enter(tab, "Length, in seconds", "30")
  tab.press("escape")
  expect bars(tab, "Wheels")[0] == "Charge for 20 s, 0:00–0:20, succeeded"

  go_to(tab, 5)
  tab.click("Add event")
  tab.click(role(:menuitem, "Charger off"))
  tab.reload()
  tab.click("Dead charger")
  expect text_of(tab, ".times") == "0:05–0:20"
  expect bars(tab, "Wheels")[0] == "Charge for 20 s, 0:00–0:05, failed"
}

test "moving an event replays the situation, and Undo puts its slider back" {
  tab = open_tab("/")
  tab.type("Person nearby from", "60")
  expect text_of(tab, ".times") == "0:10–0:44 | 1:00–1:14"
  expect bars(tab, "Give way")[0] == "1:00–1:06"
  tab.click("Ordinary shift")
  tab.click("Undo")
  expect text_of(tab, ".stage h2") == "Blocked aisle, low battery"
  expect tab.value("Person nearby from") == "70" and bars(tab, "Give way") == ["1:10–1:16"]
}

test "a drag replays as it goes, and is one step to undo" {
  tab = open_tab("/")
  slider = css(".span[aria-label='Person nearby']")
  second_width = (tab.bounding_box(slider).width - 20.0) / 90.0
  tab.point_at(slider, 5.0 + 70.0 * second_width, 12.0)
  tab.pointer_down()
  for second in [65.0, 60.0] { tab.point_at(slider, 5.0 + second * second_width, 12.0) }
  expect bars(tab, "Give way")[0] == "1:00–1:06"
  tab.pointer_up()
  tab.click("Undo")
  expect tab.value("Person nearby from") == "70" and tab.is_disabled("Undo")
}

test "removing an event leaves the other with its own times" {
  tab = open_tab("/")
  tab.click("Remove Main aisle blocked")
  expect tab.value("Person nearby from") == "70" and tab.value("Person nearby until") == "74"
  tab.click("Remove Person nearby")
  expect tab.is_visible("Nothing goes wrong yet.")
}

test "both outlines are replayed in a situation that's been changed" {
  tab = open_tab("/")
  move_line(tab, "Deliver", "up")
  tab.click("Set up")
  enter(tab, "Starting battery, in percent", "34")
  expect text_of(tab, ".open .first-change strong") == "First change at 0:15"
}

test "shortening a situation brings the cursor in, and keeps its later events" {
  tab = open_tab("/")
  go_to(tab, 80)
  tab.click("Set up")
  enter(tab, "Length, in seconds", "20")
  expect text_of(tab, ".clock") == "0:19"
  enter(tab, "Length, in seconds", "90")
  expect tab.value("Person nearby from") == "70" and tab.value("Main aisle blocked until") == "44"
}

test "there are never fewer than one situation or more than twelve" {
  tab = open_tab("/")
  for _ in 0..4 {
    tab.click("Set up")
    tab.click("Delete situation")
  }

  tab.click("Set up")
  expect text_of(tab, ".situation .name") == "Leaking battery"
    and tab.is_disabled("Delete situation")
  for _ in 0..11 { tab.click("Duplicate") }
  expect tab.is_disabled("Duplicate") and tab.is_disabled("New situation")
  expect tab.texts(css(".situation .name"))[1] == "Copy of Leaking battery"
}

test "two changes to one event are two steps to undo" {
  tab = open_tab("/")
  tab.press_in("Person nearby until", "right")
  tab.press_in("Person nearby until", "right")
  tab.click("Undo")
  expect tab.value("Person nearby until") == "75"
}

test "an event is drawn at its seconds on the timeline, and in its aisle on the floor" {
  tab = open_tab("/")
  go_to(tab, 13)
  tab.click("Add event")
  tab.click(role(:menuitem, "Back aisle blocked"))
  expect tab.bounding_boxes(css(".barrier .board"))
      .map(box => box.y < tab.bounding_box(css(".robot")).y - 40.0)
    == [false, true]

  band = tab.bounding_boxes(css(".band"))[2]
  for (second, x) in [(13, band.x), (28, band.x + band.width)] {
    go_to(tab, second)
    expect (tab.bounding_box(css(".cursor")).x + 1.0 - x).abs() < 1.0
  }
}

test "a name that's typed in Set up is kept when the floor is clicked" {
  tab = open_tab("/")
  tab.click("Set up")
  tab.type("Situation name", "Night shift")
  tab.click(css(".floor"))
  expect text_of(tab, ".stage h2") == "Night shift"
}

test "each entry in Set up goes to its own situation as one step, however the panel is left" {
  set_time_limit(3m)
  before = sample.workspace().situations
  (field, typed, expected) = each(
    ("Situation name", "Night shift", Situation { ..before[0], name: "Night shift" }),
    ("Starting battery, in percent", "57", Situation { ..before[0], battery: 57 }),
    ("Length, in seconds", "120", Situation { ..before[0], seconds: 120 }),
  )

  tab = open_tab("/")
  for way_out in ["press outside", "another situation", "escape", "enter", "tab"] {
    tab.click("Set up")
    tab.type(field, typed)
    match way_out {
      "press outside" => tab.click(css("h1"))
      "another situation" => tab.click("Ordinary shift")
      else => tab.press(way_out)
    }

    tab.click(css("h1"))
    expect saved_work(tab).situations == [expected] + before[1..]
    tab.click("Undo")
    expect saved_work(tab).situations == before and tab.is_disabled("Undo")
  }
}

test "a length that's typed on past its limit changes nothing, not even to its first digits" {
  tab = open_tab("/")
  tab.click("Set up")
  tab.type("Length, in seconds", "25")
  tab.press("0")
  expect tab.value("Length, in seconds") == "250"
  tab.click(css("h1"))
  expect tab.is_disabled("Undo")
}

test "a situation that's deleted after typing in Set up doesn't overwrite the next" {
  tab = open_tab("/")
  tab.click("Set up")
  tab.press_in("Situation name", "x")
  tab.press("backspace")
  tab.click("Delete situation")
  expect saved_work(tab).situations == sample.workspace().situations[1..]
}

test "Duplicate takes the click that ends the typing of a name" {
  tab = open_tab("/")
  tab.click("Set up")
  tab.type("Situation name", "Mine")
  tab.click("Duplicate")
  expect text_of(tab, ".stage h2") == "Copy of Mine"
}

test "Set up stays where it is, whatever the situation is called" {
  tab = open_tab("/")
  tab.resize(each(360, 820, 1280), 720)
  tab.click("Set up")
  place = tab.bounding_box("Duplicate")
  for name in ["I", "W".repeat(40), "A name that has several words in it"] {
    enter(tab, "Situation name", name)
    expect tab.bounding_box("Duplicate") == place
  }
}

test "moving an event's start in a shortened situation leaves its end where it was" {
  tab = open_tab("/")
  tab.click("Set up")
  enter(tab, "Length, in seconds", "20")
  tab.press("escape")
  tab.press_in("Main aisle blocked from", "right")
  tab.press_in("Person nearby from", "left")
  expect text_of(tab, ".times") == "0:11–0:44 | 0:19–1:14"
}

const blockage = css(".span[aria-label='Main aisle blocked']")
const sample_times = "0:10–0:44 | 1:10–1:14"

// Where the blockage's row draws a second. A handle is the ten pixels on the outer side of that.
fn x_of(tab: BrowserTab, second: Int) -> F64 {
  10.0 + F64(second) * (tab.bounding_box(blockage).width - 20.0) / 90.0
}

fn open_on_phone() -> BrowserTab {
  tab = open_blank_tab()
  tab.add_touch_screen()
  tab.resize(390, 800)
  tab.visit("/")
  tab
}

test "a swipe up from an event's band, the rest of its row or a handle only scrolls" {
  set_time_limit(3m)
  tab = open_on_phone()
  x = each(x_of(tab, 27), x_of(tab, 60), x_of(tab, 10) - 9.0, x_of(tab, 44) + 9.0)
  top = tab.bounding_box(blockage).y
  tab.finger_down(blockage, x, 12.0)
  tab.finger_move(blockage, x, -150.0)
  tab.finger_up()
  expect tab.bounding_box(blockage).y < top - 50.0
  expect text_of(tab, ".times") == sample_times and tab.is_disabled("Undo")
  tab.reload()
  expect text_of(tab, ".times") == sample_times
  expect text_of(tab, "{card(1)} .tally") == "2 delivered · lowest battery 1%"
}

test "a click or a drag that starts beside the handles changes nothing" {
  (from, to) = each((27, 27), (60, 60), (25, 35))
  tab = open_tab("/")
  tab.point_at(blockage, x_of(tab, from), 12.0)
  tab.pointer_down()
  tab.point_at(blockage, x_of(tab, to), 12.0)
  tab.pointer_up()
  expect text_of(tab, ".times") == sample_times and tab.is_disabled("Undo")
}

test "a handle is dragged by a mouse or a finger, as one step" {
  uses_finger = each(false, true)
  tab = if uses_finger { open_on_phone() } else { open_tab("/") }
  (from, to) = (x_of(tab, 44) + 5.0, x_of(tab, 54) + 5.0)
  if uses_finger {
    tab.finger_down(blockage, from, 12.0)
    tab.finger_move(blockage, to, 12.0)
    tab.finger_up()
  } else {
    tab.point_at(blockage, from, 12.0)
    tab.pointer_down()
    tab.point_at(blockage, to, 12.0)
    tab.pointer_up()
  }

  expect text_of(tab, ".times") == "0:10–0:54 | 1:10–1:14"
  tab.click("Undo")
  expect text_of(tab, ".times") == sample_times and tab.is_disabled("Undo")
}

test "the arrow keys move the handle that was clicked" {
  tab = open_tab("/")
  for x in [x_of(tab, 10) - 5.0, x_of(tab, 44) + 5.0] {
    tab.point_at(blockage, x, 12.0)
    tab.pointer_down()
    tab.pointer_up()
    tab.press("right")
  }

  expect text_of(tab, ".times") == "0:11–0:45 | 1:10–1:14"
}

test "a handle doesn't follow a pointer that the browser has taken away" {
  tab = open_tab("/")
  tab.point_at(blockage, x_of(tab, 44) + 5.0, 12.0)
  tab.pointer_down()
  tab.fire_event(blockage, "lostpointercapture")
  tab.point_at(blockage, x_of(tab, 60), 12.0)
  tab.pointer_up()
  expect text_of(tab, ".times") == sample_times
}

// Presses the blockage's row at `x`, and moves through these distances from there.
fn stroke(tab: BrowserTab, uses_finger: Bool, x: F64, path: [(F64, F64)]) {
  if uses_finger {
    tab.finger_down(blockage, x, 12.0)
    for (right, down) in path { tab.finger_move(blockage, x + right, 12.0 + down) }
    tab.finger_up()
  } else {
    tab.point_at(blockage, x, 12.0)
    tab.pointer_down()
    for (right, down) in path { tab.point_at(blockage, x + right, 12.0 + down) }
    tab.pointer_up()
  }
}

test "whatever a pointer does on a row, an end moves just as far as its handle is dragged sideways" {
  set_time_limit(10m)
  uses_finger = each(false, true)
  tab = if uses_finger { open_on_phone() } else { open_tab("/") }
  second_width = x_of(tab, 1) - x_of(tab, 0)
  var rng = random.new(Int(uses_finger))
  for _ in 0..60 {
    // Some events have no length, and some touch an end of the timeline.
    from = (rng.below(110) - 10).clamp(0, 90)
    until = (from + rng.below(50) - 10).clamp(from, 90)
    var workspace = sample.workspace()
    workspace.situations[0].events[0] = Event { trouble: :main_blocked, from, until }
    store(tab, workspace)

    (low, high, within) = (x_of(tab, from), x_of(tab, until), 1.0 + 8.0 * rng.float())
    anywhere = 1.0 + (x_of(tab, 90) + 8.0) * rng.float()
    x = [low - within, high + within, anywhere][rng.below(3)]
    if [low - 10.0, low, high, high + 10.0].any(edge => (x - edge).abs() < 1.0) { continue }

    // A phone's screen ends just to the right of the row.
    seconds = 8 + rng.below(20)
    has_room = not uses_finger or x + F64(seconds) * second_width < x_of(tab, 90) + 20.0
    sign = if rng.chance(0.5) and has_room { 1 } else { -1 }

    // A hand is never quite still, and never moves quite straight.
    wobble = F64(sign) * if uses_finger { 4.0 } else { 1.0 }
    (path, sideways): (List<(F64, F64)>, Int) = match rng.below(4) {
      0 => ([(wobble, 0.0)], 0)
      1 => ([(wobble, 0.0), (F64(sign) * 6.0, -60.0)], 0)
      2 => ([(0.0, 60.0)], 0)
      else => ([(F64(sign * seconds) * second_width, wobble)], sign * seconds)
    }

    stroke(tab, uses_finger, x, path)
    var expected = copy workspace.situations
    edit event = expected[0].events[0]
    if low - 10.0 < x < low { event.from = (from + sideways).clamp(0, until) }
    if high < x < high + 10.0 { event.until = (until + sideways).clamp(from, 90) }
    expect saved_work(tab).situations == expected
    if expected != workspace.situations { tab.click("Undo") }
    expect saved_work(tab).situations == workspace.situations and tab.is_disabled("Undo")
  }
}

test "an event that's added near the end stops there" {
  tab = open_tab("/")
  go_to(tab, 80)
  tab.click("Add event")
  tab.click(role(:menuitem, "Charger off"))
  expect text_of(tab, ".times") == "{sample_times} | 1:20–1:30"
}

test "a copy is named after its situation, if there's room to say so" {
  (fits, too_long) = ("x".repeat(32), "x".repeat(33))
  (name, title, copy_title) = each<(Text, Text, Text)>(
    ("", "Untitled situation", "Copy of Untitled situation"),
    (fits, fits, "Copy of {fits}"),
    (too_long, too_long, too_long),
  )

  tab = open_tab("/")
  tab.click("Set up")
  enter(tab, "Situation name", name)
  tab.click("Duplicate")
  expect text_of(tab, "{card(1)} .name, {card(6)} .name") == "{title} | {copy_title}"
}
