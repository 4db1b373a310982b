import random
import test_tabs { BrowserTab, css, open_blank_tab, open_tab }
import ../helpers {
  bars, card, enter, event_row, high_handle, low_handle, saved_work, store, text_of, x_of,
}
import ../rules/sample
import ../rules/situation { Event }

with test_tabs

const blockage = event_row("Main aisle blocked")
const sample_times = "0:10–0:44 | 1:10–1:14"

fn open_on_phone() -> BrowserTab {
  tab = open_blank_tab()
  tab.add_touch_screen()
  tab.resize(390, 800)
  tab.visit("/")
  tab
}

// Presses the blockage's row at `x`, and moves through these distances from there.
fn stroke(tab: BrowserTab, x: F64, path: [(F64, F64)], uses_finger: Bool = false) {
  if uses_finger {
    tab.finger_down(blockage, x, 12.0)
    for (right, down) in path { tab.finger_move(blockage, x + right, 12.0 + down) }
    tab.finger_up()
  } else {
    tab.point_at(blockage, x, 12.0)
    tab.pointer_down()
    for (right, down) in path { tab.point_at(blockage, x + right, 12.0 + down) }
    tab.pointer_up()
  }
}

test "moving an event replays the situation, and Undo puts its slider back" {
  tab = open_tab("/")
  tab.type("Person nearby from", "60")
  expect text_of(tab, ".times") == "0:10–0:44 | 1:00–1:14"
  expect bars(tab, "Give way")[0] == "1:00–1:06"
  tab.click("Ordinary shift")
  tab.click("Undo")
  expect text_of(tab, ".stage h2") == "Blocked aisle, low battery"
  expect tab.value("Person nearby from") == "70" and bars(tab, "Give way") == ["1:10–1:16"]
}

test "a drag replays as it goes, and is one step to undo" {
  tab = open_tab("/")
  row = event_row("Person nearby")
  tab.point_at(row, low_handle(tab, 70), 12.0)
  tab.pointer_down()
  for second in [65, 60] { tab.point_at(row, low_handle(tab, second), 12.0) }
  expect bars(tab, "Give way")[0] == "1:00–1:06"
  tab.pointer_up()
  tab.click("Undo")
  expect tab.value("Person nearby from") == "70" and tab.is_disabled("Undo")
}

test "two changes to one event are two steps to undo" {
  tab = open_tab("/")
  tab.press_in("Person nearby until", "right")
  tab.press_in("Person nearby until", "right")
  tab.click("Undo")
  expect tab.value("Person nearby until") == "75"
}

test "moving an event's start in a shortened situation leaves its end where it was" {
  tab = open_tab("/")
  tab.click("Set up")
  enter(tab, "Length, in seconds", "20")
  tab.press("escape")
  tab.press_in("Main aisle blocked from", "right")
  tab.press_in("Person nearby from", "left")
  expect text_of(tab, ".times") == "0:11–0:44 | 0:19–1:14"
}

test "a swipe up from an event's band, the rest of its row or a handle only scrolls" {
  set_time_limit(3m)
  tab = open_on_phone()
  far_edge = handle_width - 1.0
  x = each(x_of(tab, 27), x_of(tab, 60), x_of(tab, 10) - far_edge, x_of(tab, 44) + far_edge)
  top = tab.bounding_box(blockage).y
  stroke(tab, x, [(0.0, -162.0)], uses_finger: true)
  expect tab.bounding_box(blockage).y < top - 50.0
  expect text_of(tab, ".times") == sample_times and tab.is_disabled("Undo")
  tab.reload()
  expect text_of(tab, ".times") == sample_times
  expect text_of(tab, "{card(1)} .tally") == "2 delivered · lowest battery 1%"
}

test "a click or a drag that starts beside the handles changes nothing" {
  (from, to) = each((27, 27), (60, 60), (25, 35))
  tab = open_tab("/")
  stroke(tab, x_of(tab, from), [(x_of(tab, to) - x_of(tab, from), 0.0)])
  expect text_of(tab, ".times") == sample_times and tab.is_disabled("Undo")
}

test "a handle is dragged by a mouse or a finger, as one step" {
  uses_finger = each(false, true)
  tab = if uses_finger { open_on_phone() } else { open_tab("/") }
  stroke(
    tab,
    high_handle(tab, 44),
    [(x_of(tab, 54) - x_of(tab, 44), 0.0)],
    uses_finger: uses_finger,
  )
  expect text_of(tab, ".times") == "0:10–0:54 | 1:10–1:14"
  tab.click("Undo")
  expect text_of(tab, ".times") == sample_times and tab.is_disabled("Undo")
}

// A page test has no way to drag with another button, so this asks what the press would grab.
test "only the main button grabs a handle, and the middle and right ones don't" {
  button = each(0, 1, 2)

  // On this row, a second is a pixel.
  press = PointerEvent { button, x: 44.0 + 1.5 * handle_width, width: 90.0 + 2.0 * handle_width }
  grabbed = grab_at(press, Range { low: 10, high: 44 }, 90)?.handle
  expect grabbed == if button == 0 { some(Handle.high) } else { none }
}

test "a row has ten pixels for a handle beyond each end of its track" {
  tab = open_tab("/")
  (row, track) = (tab.bounding_box(blockage), tab.bounding_boxes(css(".band-track"))[0])
  expect handle_width == 10.0
  expect (track.x - row.x, row.width - track.width) == (handle_width, 2.0 * handle_width)
}

test "the arrow keys move the handle that was clicked" {
  tab = open_tab("/")
  for x in [low_handle(tab, 10), high_handle(tab, 44)] {
    stroke(tab, x, [])
    tab.press("right")
  }

  expect text_of(tab, ".times") == "0:11–0:45 | 1:10–1:14"
}

test "a handle doesn't follow a pointer that the browser has taken away" {
  tab = open_tab("/")
  tab.point_at(blockage, high_handle(tab, 44), 12.0)
  tab.pointer_down()
  tab.fire_event(blockage, "lostpointercapture")
  tab.point_at(blockage, x_of(tab, 60), 12.0)
  tab.pointer_up()
  expect text_of(tab, ".times") == sample_times
}

test "whatever a pointer does on a row, an end moves just as far as its handle is dragged sideways" {
  set_time_limit(10m)
  uses_finger = each(false, true)
  tab = if uses_finger { open_on_phone() } else { open_tab("/") }
  second_width = x_of(tab, 1) - x_of(tab, 0)
  var rng = random.new(Int(uses_finger))
  for _ in 0..60 {
    // Some events have no length, and some touch an end of the timeline.
    from = (rng.below(110) - 10).clamp(0, 90)
    until = (from + rng.below(50) - 10).clamp(from, 90)
    var workspace = sample.workspace()
    workspace.situations[0].events[0] = Event { trouble: :main_blocked, from, until }
    store(tab, workspace)

    (low, high, within) =
      (x_of(tab, from), x_of(tab, until), 1.0 + (handle_width - 2.0) * rng.float())
    anywhere = 1.0 + (x_of(tab, 90) + handle_width - 2.0) * rng.float()
    x = [low - within, high + within, anywhere][rng.below(3)]
    if [low - handle_width, low, high, high + handle_width].any(edge => (x - edge).abs() < 1.0) {
      continue
    }

    // A phone's screen ends just to the right of the row.
    seconds = 8 + rng.below(20)
    has_room = not uses_finger or x + F64(seconds) * second_width < x_of(tab, 90) + 20.0
    sign = if rng.chance(0.5) and has_room { 1 } else { -1 }

    // A hand is never quite still, and never moves quite straight.
    wobble = F64(sign) * if uses_finger { 4.0 } else { 1.0 }
    (path, sideways): (List<(F64, F64)>, Int) = match rng.below(4) {
      0 => ([(wobble, 0.0)], 0)
      1 => ([(wobble, 0.0), (F64(sign) * 6.0, -60.0)], 0)
      2 => ([(0.0, 60.0)], 0)
      else => ([(F64(sign * seconds) * second_width, wobble)], sign * seconds)
    }

    stroke(tab, x, path, uses_finger: uses_finger)
    var expected = copy workspace.situations
    edit event = expected[0].events[0]
    if low - handle_width < x < low { event.from = (from + sideways).clamp(0, until) }
    if high < x < high + handle_width { event.until = (until + sideways).clamp(from, 90) }
    expect saved_work(tab).situations == expected
    if expected != workspace.situations { tab.click("Undo") }
    expect saved_work(tab).situations == workspace.situations and tab.is_disabled("Undo")
  }
}
