import json
import test_tabs { BrowserTab, css, open_tab }
import ../helpers { goals, line, move_line, open_file, saved_text, store, text_of }
import ../rules/sample { Experiment }
import ../rules/workspace { Workspace }

with test_tabs

test "a downloaded robot opens in another browser, with the same record" {
  (tab, other) = (open_tab("/"), open_tab("/", browser: "other"))
  move_line(tab, "Deliver", "up")
  tab.click("Download")
  open_file(other, tab.downloads()[0].body)
  expect goals(other) == "Give way | Deliver | Recharge | Fetch"
  expect text_of(other, "tbody td") == text_of(tab, "tbody td")
}

test "a file that isn't a robot changes nothing" {
  good = json.encode(sample.workspace())
  tab = open_tab("/")
  open_file(
    tab,
    each(
      "",
      "[1]",
      good.replace(`"parent":0`, `"parent":1`),
      good.replace(`"seconds":90`, `"seconds":0`),
    ).bytes,
  )
  expect tab.is_visible("That file isn't a robot from this page, so nothing was changed.")
  expect tab.is_disabled("Undo")
}

test "a file whose ids are as high as they can be opens, and takes another line" {
  saved = json.encode(sample.workspace()).replace(`"id":25,`, `"id":9223372036854775807,`)
  tab = open_tab("/")
  open_file(tab, saved.bytes)
  expect tab.is_visible("The file is open. Undo brings back what you had.")
  tab.click("Add line")
  tab.click("Sequence")
  expect goals(tab) == "Give way | Recharge | Deliver | Fetch | Sequence"
}

test "Reset brings back the sample, and can be undone" {
  tab = open_tab("/")
  move_line(tab, "Deliver", "up")
  tab.click("Pin the earlier outline")
  tab.click("Reset")
  tab.click("Replace")
  expect goals(tab) == "Give way | Recharge | Deliver | Fetch"
  expect text_of(tab, ".headline h2") == "Move a line to see what changes"
  tab.click("Undo")
  expect goals(tab) == "Give way | Deliver | Recharge | Fetch"
}

fn is_asking(tab: BrowserTab) -> Bool { tab.is_visible("Replace") }

// Uses Reset if there's no file.
fn replace_by(tab: BrowserTab, file: Workspace?) {
  if file is some(workspace) {
    open_file(tab, json.encode(workspace).bytes)
  } else {
    tab.click("Reset")
  }
}

fn edited(experiment: Experiment) -> Workspace {
  Workspace { ..sample.workspace(), outline: experiment.outline() }
}

// This leaves out the buttons that come and go on a line with the pointer and the focus.
fn all_that_shows(tab: BrowserTab) -> List<Text> {
  [".line", "[aria-selected=true] .words", ".inspector", ".stage", ".report", "dialog"].map(
    selector => text_of(tab, selector)
  )
}

test "Reset and Open ask first, and Cancel or Escape changes nothing" {
  set_time_limit(3m)
  file = each<Workspace?>(none, edited(:charge_first))
  tab = open_tab("/")
  tab.click("Put Deliver above Recharge")
  tab.click("Pin the earlier outline")
  tab.click(line("Deliver"))
  before = all_that_shows(tab)
  for uses_escape in [false, true] {
    replace_by(tab, file)
    expect is_asking(tab)
    if uses_escape { tab.press("escape") } else { tab.click("Cancel") }
    expect all_that_shows(tab) == before and tab.is_checked("Pin the earlier outline")
  }

  tab.click("Undo")
  expect goals(tab) == "Give way | Recharge | Deliver | Fetch" and tab.is_disabled("Undo")
  tab.click("Redo")
  replace_by(tab, file)
  tab.click("Cancel")
  tab.reload()
  expect goals(tab) == "Give way | Deliver | Recharge | Fetch"

  replace_by(tab, file)
  tab.click("Replace")
  expect saved_text(tab) == json.encode(file else sample.workspace())
  tab.click("Undo")
  expect goals(tab) == "Give way | Deliver | Recharge | Fetch"
}

test "they ask just when the workspace is neither the sample nor what would replace it" {
  set_time_limit(3m)
  original = sample.workspace()
  workspaces = [
    original,
    edited(:deliver_first),
    Workspace { ..original, situations: original.situations[1..] },
  ]
  tab = open_tab("/")
  for had, workspace in workspaces {
    for chosen in [none, some(0), some(1), some(2)] {
      store(tab, workspace)
      replace_by(tab, chosen.map(at => workspaces[at]))
      expect is_asking(tab) == (had != 0 and chosen != had)
      if is_asking(tab) { tab.click("Replace") }
      expect saved_text(tab) == json.encode(workspaces[chosen else 0])
    }
  }
}

test "Reset asks nothing of the untouched sample, even if a line was moved and moved back" {
  tab = open_tab("/")
  if each(false, true) {
    move_line(tab, "Deliver", "up")
    move_line(tab, "Deliver", "down")
  }

  tab.click("Reset")
  expect not is_asking(tab) and tab.has_text(css("body"), "The sample is back.")
}

test "an entry that Reset ends the typing of is asked about" {
  tab = open_tab("/")
  tab.click(line("Recharge"))
  tab.type("Name", "Top up")
  tab.click("Reset")
  tab.click("Cancel")
  expect goals(tab) == "Give way | Top up | Deliver | Fetch"
}

test "a file that can't be read is refused with no question" {
  tab = open_tab("/")
  move_line(tab, "Deliver", "up")
  open_file(tab, "[1]")
  expect tab.is_visible("That file isn't a robot from this page, so nothing was changed.")
  expect not is_asking(tab) and goals(tab) == "Give way | Deliver | Recharge | Fetch"
}
