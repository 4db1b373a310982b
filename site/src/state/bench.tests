import json
import random
import test_tabs { BrowserTab, css, open_tab, role }
import ../helpers { enter, goals, line, move_line, text_of }

with test_tabs

const failure_notice = "Your changes couldn't be saved on this device."
const overtaken_notice = "Another tab has saved different work, so the changes in this one can't be saved. Reloading drops them."

fn saved_work(tab: BrowserTab) -> Workspace {
  json.decode<Workspace>(tab.stored(:local, storage_key) else return sample.workspace())
}

fn saved_goals(tab: BrowserTab) -> Text {
  saved_work(tab).outline.goals().map(goal => goal.step.label()).join(" | ")
}

// Returns a tab that has a new goal, and has said that it couldn't save that.
fn open_with_unsaved_goal() -> BrowserTab {
  tab = open_tab("/")
  tab.click("Remove Person nearby")
  tab.set_storage_full(true)
  tab.click("Add line")
  tab.click(role(:menuitem, "Goal"))
  expect tab.is_visible(failure_notice)
  tab.click("Dismiss")
  tab.set_storage_full(false)
  tab
}

fn delete_line(tab: BrowserTab, words: Str) {
  tab.click(line(words))
  tab.click("Delete line")
}

test "a tab whose save failed doesn't erase what another has saved since, and says so" {
  tab = open_with_unsaved_goal()
  other = open_tab("/")
  move_line(other, "Deliver", "up")
  delete_line(tab, "Fetch")
  expect saved_goals(tab) == "Give way | Deliver | Recharge | Fetch"
  expect goals(other) == "Give way | Deliver | Recharge | Fetch" and other.is_enabled("Undo")
  expect tab.is_visible(overtaken_notice)

  tab.click("Download them")
  kept = json.decode<Workspace>(tab.downloads()[0].text())
  expect kept.outline.goals().map(goal => goal.step.label()).join(" | ") == goals(tab)
  expect goals(tab) == "Give way | Recharge | Deliver | New goal"
}

test "with no other tab's work in the way, its next save has all of its changes" {
  tab = open_with_unsaved_goal()
  makes_room_by_clearing = each(false, true)
  if makes_room_by_clearing { tab.store(:local, storage_key, none) }
  delete_line(tab, "Fetch")
  expect saved_goals(tab) == "Give way | Recharge | Deliver | New goal"
  expect not tab.is_visible(failure_notice) and not tab.is_visible(overtaken_notice)
}

fn saved_names(tab: BrowserTab) -> List<Text> {
  saved_work(tab).situations.map(it => Text(it.name))
}

// Each tab renames only a situation of its own, so any other name that changes has been erased.
test "however tabs take turns and saves fail, none erases another's work or fails in silence" {
  set_time_limit(10m)
  var rng = random.new(each(1, 2))
  tabs = List.filled_by(3, _ => open_tab("/"))

  // What was saved when each tab's saves began to fail.
  var failed_over = List.filled<List<Text>?>(3, none)
  for turn in 0..30 {
    own = rng.below(3)
    (tab, is_full) = (tabs[own], rng.chance(0.25))
    if failed_over[own] is not none and rng.chance(0.3) {
      tab.reload()
      failed_over[own] = none
    }

    if tab.is_visible("Dismiss") { tab.click("Dismiss") }
    before = saved_names(tab)
    tab.set_storage_full(is_full)
    if tab.is_enabled("Undo") and rng.chance(0.3) {
      tab.click("Undo")
    } else {
      tab.click(css("#card-name-{own}"))
      tab.click("Set up")
      enter(tab, "Situation name", "Turn {turn}")
      tab.press("escape")
      expect tab.texts(css(".situation .name"))[own] == "Turn {turn}"
    }

    tab.set_storage_full(false)
    after = saved_names(tab)
    for index, name in before { expect index == own or after[index] == name }

    // Undo can leave a tab with nothing of its own to save.
    showing = tab.texts(css(".situation .name"))
    (is_saved, has_changes) = (after == showing, showing[own] != before[own])
    is_in_the_way = failed_over[own] is some(names) and names != before
    expect is_saved == not (has_changes and (is_full or is_in_the_way))
    expect tab.is_visible(overtaken_notice) == (has_changes and is_in_the_way)
    expect tab.is_visible(failure_notice) == (is_full and failed_over[own] is none)
    failed_over[own] = if is_saved { none } else { some(failed_over[own] else before) }
  }
}

test "the warning is given once at a time, and goes when the other tab's work is undone" {
  tab = open_with_unsaved_goal()
  other = open_tab("/")
  move_line(other, "Deliver", "up")
  for words in ["Fetch", "Give way"] { delete_line(tab, words) }
  expect tab.count("Download them") == 1
  other.click("Undo")
  tab.click("Undo")
  expect saved_goals(tab) == "Give way | Recharge | Deliver | New goal"
  expect not tab.is_visible(overtaken_notice)
}

test "a tab that undoes all that it couldn't save shows the other's work, and can't redo over it" {
  tab = open_with_unsaved_goal()
  move_line(open_tab("/"), "Deliver", "up")
  tab.click("Undo")
  expect goals(tab) == "Give way | Deliver | Recharge | Fetch" and saved_goals(tab) == goals(tab)
  expect tab.is_disabled("Undo") and tab.is_disabled("Redo")
}

test "another tab's change clears Undo and the earlier outline, unless that's pinned" {
  is_pinned = each(false, true)
  tab = open_tab("/")
  tab.click("Put Deliver above Recharge")
  if is_pinned { tab.click("Pin the earlier outline") }
  open_tab("/").click("Remove Person nearby")
  expect text_of(tab, ".times") == "0:10–0:44" and tab.is_disabled("Undo")
  expect text_of(tab, ".verdict h2")
    == if is_pinned {
      "Decisions changed in 2 of 5 situations"
    } else {
      "Move a line to see what changes"
    }

  if is_pinned { expect tab.is_checked("Pin the earlier outline") }
}

test "Undo keeps the last 200 steps" {
  set_time_limit(10m)
  (presses, goals_at_last) =
    each((199, "Give way | Recharge | Deliver | Fetch"), (200, "Give way | Recharge | Deliver"))

  tab = open_tab("/")
  delete_line(tab, "Fetch")
  tab.focus("Main aisle blocked until")
  for press in 0..presses {
    tab.press(if press % 2 == 0 { "right" } else { "left" })
  }

  for _ in 0..200 { tab.click("Undo") }
  expect tab.is_disabled("Undo") and goals(tab) == goals_at_last
  expect text_of(tab, ".times") == "0:10–0:44 | 1:10–1:14"
}
