import test_tabs { css, open_tab, role }
import ../helpers { bars, card, enter, go_to, move_line, place, saved_work, text_of }
import ../rules/sample
import ../rules/situation { Situation }

with test_tabs

test "a new situation is set up and scripted, and outlasts a reload" {
  tab = open_tab("/")
  tab.click("New situation")
  enter(tab, "Situation name", "Dead charger")
  enter(tab, "Starting battery, in percent", "10")
  tab.type("Starts at", "the dock")
  enter(tab, "Length, in seconds", "30")
  tab.press("escape")
  expect bars(tab, "Wheels")[0] == "Charge for 20 s, 0:00–0:20, succeeded"

  go_to(tab, 5)
  tab.click("Add event")
  tab.click(role(:menuitem, "Charger off"))
  tab.reload()
  tab.click("Dead charger")
  expect text_of(tab, ".times") == "0:05–0:20"
  expect bars(tab, "Wheels")[0] == "Charge for 20 s, 0:00–0:05, failed"
}

test "both outlines are replayed in a situation that's been changed" {
  tab = open_tab("/")
  move_line(tab, "Deliver", "up")
  tab.click("Set up")
  enter(tab, "Starting battery, in percent", "34")
  expect text_of(tab, ".open .first-change strong") == "First change at 0:15"
}

test "shortening a situation brings the cursor in, and keeps its later events" {
  tab = open_tab("/")
  go_to(tab, 80)
  tab.click("Set up")
  enter(tab, "Length, in seconds", "20")
  expect text_of(tab, ".clock") == "0:19"
  enter(tab, "Length, in seconds", "90")
  expect tab.value("Person nearby from") == "70" and tab.value("Main aisle blocked until") == "44"
}

test "there are never fewer than one situation or more than twelve" {
  tab = open_tab("/")
  for _ in 0..4 {
    tab.click("Set up")
    tab.click("Delete situation")
  }

  tab.click("Set up")
  expect text_of(tab, ".situation .name") == "Leaking battery"
    and tab.is_disabled("Delete situation")
  for _ in 0..11 { tab.click("Duplicate") }
  expect tab.is_disabled("Duplicate") and tab.is_disabled("New situation")
  expect tab.texts(css(".situation .name"))[1] == "Copy of Leaking battery"
}

test "a name that's typed in Set up is kept when the floor is clicked" {
  tab = open_tab("/")
  tab.click("Set up")
  tab.type("Situation name", "Night shift")
  tab.click(css(".floor"))
  expect text_of(tab, ".stage h2") == "Night shift"
}

test "each entry in Set up goes to its own situation as one step, however the panel is left" {
  set_time_limit(3m)
  before = sample.workspace().situations
  (field, typed, expected) = each(
    ("Situation name", "Night shift", Situation { ..before[0], name: "Night shift" }),
    ("Starting battery, in percent", "57", Situation { ..before[0], battery: 57 }),
    ("Length, in seconds", "120", Situation { ..before[0], seconds: 120 }),
  )

  tab = open_tab("/")
  for way_out in ["press outside", "another situation", "escape", "enter", "tab"] {
    tab.click("Set up")
    tab.type(field, typed)
    match way_out {
      "press outside" => tab.click(css("h1"))
      "another situation" => tab.click("Ordinary shift")
      else => tab.press(way_out)
    }

    tab.click(css("h1"))
    expect saved_work(tab).situations == [expected] + before[1..]
    tab.click("Undo")
    expect saved_work(tab).situations == before and tab.is_disabled("Undo")
  }
}

test "a length that's typed on past its limit changes nothing, not even to its first digits" {
  tab = open_tab("/")
  tab.click("Set up")
  tab.type("Length, in seconds", "25")
  tab.press("0")
  expect tab.value("Length, in seconds") == "250"
  tab.click(css("h1"))
  expect tab.is_disabled("Undo")
}

test "a situation that's deleted after typing in Set up doesn't overwrite the next" {
  tab = open_tab("/")
  tab.click("Set up")
  tab.press_in("Situation name", "x")
  tab.press("backspace")
  tab.click("Delete situation")
  expect saved_work(tab).situations == sample.workspace().situations[1..]
}

test "Duplicate takes the click that ends the typing of a name" {
  tab = open_tab("/")
  tab.click("Set up")
  tab.type("Situation name", "Mine")
  tab.click("Duplicate")
  expect text_of(tab, ".stage h2") == "Copy of Mine"
}

test "a copy is named after its situation, if there's room to say so" {
  (fits, too_long) = ("x".repeat(32), "x".repeat(33))
  (name, title, copy_title) = each<(Text, Text, Text)>(
    ("", "Untitled situation", "Copy of Untitled situation"),
    (fits, fits, "Copy of {fits}"),
    (too_long, too_long, too_long),
  )

  tab = open_tab("/")
  tab.click("Set up")
  enter(tab, "Situation name", name)
  tab.click("Duplicate")
  expect text_of(tab, "{card(1)} .name, {card(6)} .name") == "{title} | {copy_title}"
}

test "Set up stays where it is, whatever the situation is called" {
  tab = open_tab("/")
  tab.resize(each(360, 820, 1280), 720)
  tab.click("Set up")
  place = tab.bounding_box("Duplicate")
  for name in ["I", "W".repeat(40), "A name that has several words in it"] {
    enter(tab, "Situation name", name)
    expect tab.bounding_box("Duplicate") == place
  }
}
