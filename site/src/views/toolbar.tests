import json
import test_tabs { BrowserTab, css, open_tab, role, wait }
import ../helpers { goals, line, move_line, text_of }
import ../rules/sample

with test_tabs

fn open_file(tab: BrowserTab, bytes: [u8]) {
  tab.add_file("robot.json", "application/json", bytes)
  tab.type(css("input[type=file]"), "robot.json")
}

test "a downloaded robot opens in another browser, with the same record" {
  (tab, other) = (open_tab("/"), open_tab("/", browser: "other"))
  move_line(tab, "Deliver", "up")
  tab.click("Download")
  open_file(other, tab.downloads()[0].body)
  expect goals(other) == "Give way | Deliver | Recharge | Fetch"
  expect text_of(other, "tbody td") == text_of(tab, "tbody td")
}

test "a file that isn't a robot changes nothing" {
  good = json.encode(sample.workspace())
  tab = open_tab("/")
  open_file(
    tab,
    each(
      "",
      "[1]",
      good.replace(`"parent":0`, `"parent":1`),
      good.replace(`"seconds":90`, `"seconds":0`),
    ).bytes,
  )
  expect tab.is_visible("That file isn't a robot from this page, so nothing was changed.")
  expect tab.is_disabled("Undo")
}

test "a file whose ids are as high as they can be opens, and takes another line" {
  saved = json.encode(sample.workspace()).replace(`"id":25,`, `"id":9223372036854775807,`)
  tab = open_tab("/")
  open_file(tab, saved.bytes)
  expect tab.is_visible("The file is open. Undo brings back what you had.")
  tab.click("Add line")
  tab.click("Sequence")
  expect goals(tab) == "Give way | Recharge | Deliver | Fetch | Sequence"
}

test "Reset brings back the sample, and can be undone" {
  tab = open_tab("/")
  move_line(tab, "Deliver", "up")
  tab.click("Pin the earlier outline")
  tab.click("Reset")
  expect goals(tab) == "Give way | Recharge | Deliver | Fetch"
  expect text_of(tab, ".verdict h2") == "Move a line to see what changes"
  tab.click("Undo")
  expect goals(tab) == "Give way | Deliver | Recharge | Fetch"
}

test "the keys do what the help says, but not while a name is being typed" {
  tab = open_tab("/")
  tab.press("?")
  expect tab.is_visible(role(:dialog, "How it works"))
  tab.click("Close")
  for pressed in [".", ".", ","] { tab.press(pressed) }
  expect text_of(tab, ".clock") == "0:01"
  tab.press("k")
  wait(600ms)
  tab.press("k")
  expect text_of(tab, ".clock") == "0:03"

  tab.click(line("Deliver"))
  tab.press("alt+shift+up")
  expect goals(tab) == "Give way | Deliver | Recharge | Fetch"
  tab.press("ctrl+z")
  expect goals(tab) == "Give way | Recharge | Deliver | Fetch"
  tab.press_in("Name", "k")
  expect tab.is_visible("Play")
}

const unreadable_notice = "The work that's saved here can't be read, so this is the sample."

test "the page says so when saved work can't be read" {
  tab = open_tab("/")
  tab.store(:local, "workspace", `{"outline":{"lines":[]},"situations":[]}`)
  tab.reload()
  expect tab.is_visible(unreadable_notice)
}

test "whatever is wrong with saved work, it can be downloaded, even after an edit" {
  good = json.encode(sample.workspace())
  damaged = each(
    good.first_bytes(900),
    good.replace("sound_horn", "flash_lamp"),
    good.replace(`"seconds":90`, `"seconds":900`),
    good.replace(`"parent":0`, `"parent":1`),
  )

  tab = open_tab("/")
  tab.store(:local, "workspace", good)
  tab.reload()
  expect not tab.is_visible(unreadable_notice)

  tab.store(:local, "workspace", damaged)
  tab.reload()
  move_line(tab, "Deliver", "up")
  wait(1m)
  tab.click("Download it")
  expect tab.downloads().map(file => file.text()) == [damaged]
}
