// Several tabs that share the storage, saves that fail, and saved work that can't be read.
import json
import random
import test_tabs { BrowserTab, css, open_tab, wait }
import ../helpers {
  add_line, delete_line, enter, goals, line, move_line, saved_text, saved_work, store_text, text_of,
}

with test_tabs

const failure_notice = "Your changes couldn't be saved on this device."
const overtaken_notice = "Another tab has saved different work, so the changes in this one can't be saved. Reloading drops them."
const unreadable_notice = "The work that's saved here can't be read, so this is the sample."

fn saved_goals(tab: BrowserTab) -> Text {
  saved_work(tab).outline.goals().map(goal => goal.step.label()).join(" | ")
}

test "Undo can't erase what another tab has done" {
  (first, second) = (open_tab("/"), open_tab("/"))
  move_line(first, "Deliver", "up")
  move_line(second, "Fetch", "up")
  expect goals(first) == "Give way | Deliver | Fetch | Recharge" and first.is_disabled("Undo")
}

test "another tab's change clears Undo and the earlier outline, unless that's pinned" {
  is_pinned = each(false, true)
  tab = open_tab("/")
  tab.click("Put Deliver above Recharge")
  if is_pinned { tab.click("Pin the earlier outline") }
  open_tab("/").click("Remove Person nearby")
  expect text_of(tab, ".times") == "0:10–0:44" and tab.is_disabled("Undo")
  expect text_of(tab, ".headline h2")
    == if is_pinned {
      "Decisions changed in 2 of 5 situations"
    } else {
      "Move a line to see what changes"
    }

  if is_pinned { expect tab.is_checked("Pin the earlier outline") }
}

// Another tab saves, and this one hasn't heard yet. Returns what was saved.
fn save_unheard(tab: BrowserTab) -> Text {
  saved = json.encode(sample.workspace()).replace("Ordinary shift", "The other tab's shift")
  store_text(tab, saved, is_heard: false)
  saved
}

test "a move can't erase another tab's work that this one hasn't heard of" {
  tab = open_tab("/")
  _ = save_unheard(tab)
  move_line(tab, "Deliver", "up")
  tab.reload()
  expect tab.is_visible("The other tab's shift")
}

test "nor can any other change, and the person is told that it wasn't made" {
  set_time_limit(3m)
  tab = open_tab("/")
  move_line(tab, "Fetch", "up")
  move_line(tab, "Fetch", "up")
  tab.click("Undo")
  tab.click("Blocked aisle, low battery")
  tab.click(line("Give way"))
  saved = save_unheard(tab)
  tab.click(each("Undo", "Redo", "Delete line", "New situation", "Remove Person nearby"))
  expect saved_text(tab) == saved
  expect tab.is_visible("The other tab's shift") and tab.is_disabled("Undo")
  expect tab.is_visible("Another tab had changed this robot, so your last change wasn't made.")
}

test "Reset asks about that work too, and Undo brings it back" {
  tab = open_tab("/")
  if each(true, false) { move_line(tab, "Deliver", "up") }
  saved = save_unheard(tab)
  tab.click("Reset")
  expect saved_text(tab) == saved
  tab.click("Replace")
  expect tab.is_visible("Ordinary shift")
  tab.click("Undo")
  expect saved_text(tab) == saved
}

test "Undo also brings back what another tab saved while Reset was asking" {
  tab = open_tab("/")
  move_line(tab, "Deliver", "up")
  tab.click("Reset")
  saved = save_unheard(tab)
  tab.click("Replace")
  expect tab.is_visible("Ordinary shift")
  tab.click("Undo")
  expect saved_text(tab) == saved
}

test "editing goes on when the browser can't save" {
  tab = open_tab("/")
  has_saved_before = each(false, true)
  if has_saved_before { tab.click("Remove Person nearby") }
  tab.set_storage_full(true)
  move_line(tab, "Deliver", "up")
  expect goals(tab) == "Give way | Deliver | Recharge | Fetch"
  move_line(tab, "Fetch", "up")
  expect goals(tab) == "Give way | Deliver | Fetch | Recharge"
  tab.click("Undo")
  expect goals(tab) == "Give way | Deliver | Recharge | Fetch"
}

// Returns a tab that has a new goal, and has said that it couldn't save that.
fn open_with_unsaved_goal() -> BrowserTab {
  tab = open_tab("/")
  tab.click("Remove Person nearby")
  tab.set_storage_full(true)
  add_line(tab, "Goal")
  expect tab.is_visible(failure_notice)
  tab.click("Dismiss")
  tab.set_storage_full(false)
  tab
}

test "a tab whose save failed doesn't erase what another has saved since, and says so" {
  tab = open_with_unsaved_goal()
  other = open_tab("/")
  move_line(other, "Deliver", "up")
  delete_line(tab, "Fetch")
  expect saved_goals(tab) == "Give way | Deliver | Recharge | Fetch"
  expect goals(other) == "Give way | Deliver | Recharge | Fetch" and other.is_enabled("Undo")
  expect tab.is_visible(overtaken_notice)

  tab.click("Download them")
  kept = json.decode<Workspace>(tab.downloads()[0].text())
  expect kept.outline.goals().map(goal => goal.step.label()).join(" | ") == goals(tab)
  expect goals(tab) == "Give way | Recharge | Deliver | New goal"
}

test "with no other tab's work in the way, its next save has all of its changes" {
  tab = open_with_unsaved_goal()
  makes_room_by_clearing = each(false, true)
  if makes_room_by_clearing { store_text(tab, none) }
  delete_line(tab, "Fetch")
  expect saved_goals(tab) == "Give way | Recharge | Deliver | New goal"
  expect not tab.is_visible(failure_notice) and not tab.is_visible(overtaken_notice)
}

fn saved_names(tab: BrowserTab) -> List<Text> {
  saved_work(tab).situations.map(it => Text(it.name))
}

// Each tab renames only a situation of its own, so any other name that changes has been erased.
test "however tabs take turns and saves fail, none erases another's work or fails in silence" {
  set_time_limit(10m)
  var rng = random.new(each(1, 2))
  tabs = List.filled_by(3, _ => open_tab("/"))

  // What was saved when each tab's saves began to fail.
  var failed_over = List.filled<List<Text>?>(3, none)
  for turn in 0..30 {
    own = rng.below(3)
    (tab, is_full) = (tabs[own], rng.chance(0.25))
    if failed_over[own] is not none and rng.chance(0.3) {
      tab.reload()
      failed_over[own] = none
    }

    if tab.is_visible("Dismiss") { tab.click("Dismiss") }
    before = saved_names(tab)
    tab.set_storage_full(is_full)
    if tab.is_enabled("Undo") and rng.chance(0.3) {
      tab.click("Undo")
    } else {
      tab.click(css("#card-name-{own}"))
      tab.click("Set up")
      enter(tab, "Situation name", "Turn {turn}")
      tab.press("escape")
      expect tab.texts(css(".situation .name"))[own] == "Turn {turn}"
    }

    tab.set_storage_full(false)
    after = saved_names(tab)
    for index, name in before { expect index == own or after[index] == name }

    // Undo can leave a tab with nothing of its own to save.
    showing = tab.texts(css(".situation .name"))
    (is_saved, has_changes) = (after == showing, showing[own] != before[own])
    is_in_the_way = failed_over[own] is some(names) and names != before
    expect is_saved == not (has_changes and (is_full or is_in_the_way))
    expect tab.is_visible(overtaken_notice) == (has_changes and is_in_the_way)
    expect tab.is_visible(failure_notice) == (is_full and failed_over[own] is none)
    failed_over[own] = if is_saved { none } else { some(failed_over[own] else before) }
  }
}

test "the warning is given once at a time, and goes when the other tab's work is undone" {
  tab = open_with_unsaved_goal()
  other = open_tab("/")
  move_line(other, "Deliver", "up")
  for words in ["Fetch", "Give way"] { delete_line(tab, words) }
  expect tab.count("Download them") == 1
  other.click("Undo")
  tab.click("Undo")
  expect saved_goals(tab) == "Give way | Recharge | Deliver | New goal"
  expect not tab.is_visible(overtaken_notice)
}

test "a tab that undoes all that it couldn't save shows the other's work, and can't redo over it" {
  tab = open_with_unsaved_goal()
  move_line(open_tab("/"), "Deliver", "up")
  tab.click("Undo")
  expect goals(tab) == "Give way | Deliver | Recharge | Fetch" and saved_goals(tab) == goals(tab)
  expect tab.is_disabled("Undo") and tab.is_disabled("Redo")
}

test "saved work that can't be read gives way to the sample" {
  tab = open_tab("/")
  store_text(tab, `{"outline":{"lines":[]},"situations":[]}`)
  tab.reload()
  expect goals(tab) == "Give way | Recharge | Deliver | Fetch"
}

test "the page says so when saved work can't be read" {
  tab = open_tab("/")
  store_text(tab, `{"outline":{"lines":[]},"situations":[]}`)
  tab.reload()
  expect tab.is_visible(unreadable_notice)
}

test "whatever is wrong with saved work, it can be downloaded, even after an edit" {
  good = json.encode(sample.workspace())
  damaged = each(
    good.first_bytes(900),
    good.replace("sound_horn", "flash_lamp"),
    good.replace(`"seconds":90`, `"seconds":900`),
    good.replace(`"parent":0`, `"parent":1`),
  )

  tab = open_tab("/")
  store_text(tab, good)
  tab.reload()
  expect not tab.is_visible(unreadable_notice)

  store_text(tab, damaged)
  tab.reload()
  move_line(tab, "Deliver", "up")
  wait(1m)
  tab.click("Download it")
  expect tab.downloads().map(file => file.text()) == [damaged]
}
