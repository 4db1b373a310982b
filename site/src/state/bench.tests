import json
import random
import test_tabs { BrowserTab, css, open_tab, role }
import ../helpers { enter, goals, line, move_line }

with test_tabs

const failure_notice = "Your changes couldn't be saved on this device."
const overtaken_notice = "Another tab has saved different work, so the changes in this one can't be saved. Reloading drops them."

fn saved_work(tab: BrowserTab) -> Workspace {
  json.decode<Workspace>(tab.stored(:local, storage_key) else return sample.workspace())
}

fn saved_goals(tab: BrowserTab) -> Text {
  saved_work(tab).outline.goals().map(goal => goal.step.label()).join(" | ")
}

// Returns a tab that has a new goal, and has said that it couldn't save that.
fn open_with_unsaved_goal() -> BrowserTab {
  tab = open_tab("/")
  tab.click("Remove Person nearby")
  tab.set_storage_full(true)
  tab.click("Add line")
  tab.click(role(:menuitem, "Goal"))
  expect tab.is_visible(failure_notice)
  tab.click("Dismiss")
  tab.set_storage_full(false)
  tab
}

fn delete_line(tab: BrowserTab, words: Str) {
  tab.click(line(words))
  tab.click("Delete line")
}

test "a tab whose save failed doesn't erase what another has saved since, and says so" {
  tab = open_with_unsaved_goal()
  other = open_tab("/")
  move_line(other, "Deliver", "up")
  delete_line(tab, "Fetch")
  expect saved_goals(tab) == "Give way | Deliver | Recharge | Fetch"
  expect goals(other) == "Give way | Deliver | Recharge | Fetch" and other.is_enabled("Undo")
  expect tab.is_visible(overtaken_notice)

  tab.click("Download them")
  kept = json.decode<Workspace>(tab.downloads()[0].text())
  expect kept.outline.goals().map(goal => goal.step.label()).join(" | ") == goals(tab)
  expect goals(tab) == "Give way | Recharge | Deliver | New goal"
}

test "with no other tab's work in the way, its next save has all of its changes" {
  tab = open_with_unsaved_goal()
  makes_room_by_clearing = each(false, true)
  if makes_room_by_clearing { tab.store(:local, storage_key, none) }
  delete_line(tab, "Fetch")
  expect saved_goals(tab) == "Give way | Recharge | Deliver | New goal"
  expect not tab.is_visible(failure_notice) and not tab.is_visible(overtaken_notice)
}

fn saved_names(tab: BrowserTab) -> List<Text> {
  saved_work(tab).situations.map(it => Text(it.name))
}

// Each tab renames only a situation of its own, so any other name that changes has been erased.
test "however tabs take turns and saves fail, none erases another's work or fails in silence" {
  set_time_limit(10m)
  var rng = random.new(each(1, 2))
  tabs = List.filled_by(3, _ => open_tab("/"))
  var has_failed = [false; 3]
  for turn in 0..30 {
    own = rng.below(3)
    (tab, is_full) = (tabs[own], rng.chance(0.25))
    if has_failed[own] and rng.chance(0.3) {
      tab.reload()
      has_failed[own] = false
    }

    if tab.is_visible("Dismiss") { tab.click("Dismiss") }
    before = saved_names(tab)
    tab.set_storage_full(is_full)
    if tab.is_enabled("Undo") and rng.chance(0.3) {
      tab.click("Undo")
    } else {
      tab.click(css("#card-name-{own}"))
      tab.click("Set up")
      enter(tab, "Situation name", "Turn {turn}")
      tab.press("escape")
    }

    tab.set_storage_full(false)
    after = saved_names(tab)
    for index, name in before { expect index == own or after[index] == name }
    is_saved = after == tab.texts(css(".situation .name"))
    expect is_saved or is_full or has_failed[own]
    expect is_saved or tab.is_visible(failure_notice) or tab.is_visible(overtaken_notice)
    has_failed[own] = not is_saved
  }
}
