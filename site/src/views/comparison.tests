import test_tabs { css, open_tab }
import ../helpers {
  add_line, bars, delete_line, enter, go_to, goals, line, move_line, open_with, place, saved_work,
  set_threshold, text_of, with_sweep,
}
import ../rules/sample
import ../rules/steps { Branch }

with test_tabs

test "a move replays every situation, and goes to the first decision that changed" {
  tab = open_tab("/")
  move_line(tab, "Deliver", "up")
  expect goals(tab) == "Give way | Deliver | Recharge | Fetch"
  expect text_of(tab, ".verdict h2") == "Decisions changed in 2 of 5 situations"
  expect text_of(tab, ".first-change strong") == "First change at 0:13 | First change at 0:21"
  expect text_of(tab, ".open .was") == "Drive to the dock by main aisle"
  expect text_of(tab, ".open .now") == "Drive to packing by main aisle, continued"
  expect text_of(tab, ".reason") == "“Deliver” now gets a turn. “Recharge” is no longer tried."
  expect text_of(tab, ".clock") == "0:13"
  expect tab.texts(css(".tally"))[0] == "1 delivered (was 2) · lowest battery 0% (was 1%)"
  expect text_of(tab, ".finding.danger") == "Battery flat at 0:33"
}

test "the outline, the timeline and the floor all show how it went before" {
  tab = open_tab("/")
  expect bars(tab, "Before the edit").is_empty()
  move_line(tab, "Deliver", "up")
  expect text_of(tab, ".line:has(.change-badge) .words")
    == "Drive to packing by main aisle | Drive to the dock by main aisle"
  expect text_of(tab, ".change-badge") == "now | before"
  expect bars(tab, "Before the edit")[..3]
    == ["Fetch, 0:00–0:11", "Deliver, 0:11–0:13", "Recharge, 0:13–0:52"]
  expect tab.bounding_box(css(".since-change")).x == tab.bounding_boxes(css(".before .bar"))[2].x
  expect tab.count(css(".ghost-robot")) == 0

  // By now the earlier robot is at the dock, and this one is stranded a tile short of it.
  go_to(tab, 40)
  expect (tab.attribute(css(".ghost-robot"), "style") else "").contains("110px 246px")
  expect (tab.attribute(css(".robot"), "style") else "").contains("110px 194px")
  expect text_of(tab, ".change-badge") == ""
}

// The deeper a line is, the less room it has.
test "a badge leaves all of its line's words to be read" {
  set_time_limit(3m)
  (width, extra_depth) = each((1280, 0), (1280, 3), (360, 0), (360, 6))
  var workspace = sample.workspace()
  drive = workspace.outline.lines.first_where(
    it => it.step.label() == "Drive to the dock by main aisle"
  ) else panic("the sample has this line")
  var parent = copy drive.parent
  for _ in 0..extra_depth {
    inner =
      workspace.outline.add(:branch(Branch { flow: :sequence }), parent) else panic("there's room")
    workspace.outline.move(inner, parent, drive.id)
    workspace.outline.move(drive.id, inner, none)
    parent = inner
  }

  tab = open_with(workspace)
  tab.resize(width, 720)
  tab.click("Leaking battery")
  move_line(tab, "Deliver", "up")
  row = "[role=treeitem]:has(.change-badge.was)"
  expect text_of(tab, "{row} .words") == "Drive to the dock by main aisle"
  for is_hovered in [false, true] {
    if is_hovered { tab.hover(css("{row} .words")) }
    (words, around) = (tab.bounding_box(css("{row} .words")), tab.bounding_box(css(row)))
    expect not tab.overflows_horizontally(css("{row} .words"))
    expect not words.overlaps(tab.bounding_box(css("{row} .change-badge")))
    expect around.y <= words.y and words.y + words.height <= around.y + around.height
  }
}

test "a change in another situation is a click away" {
  tab = open_tab("/")
  move_line(tab, "Deliver", "up")
  tab.click(css(".situation:last-child .first-change"))
  expect text_of(tab, ".stage h2") == "Leaking battery" and text_of(tab, ".clock") == "0:21"
  expect text_of(tab, ".reason") == "“Deliver” succeeds first. “Recharge” is no longer tried."
}

test "an edit or its Undo that changes only other situations opens the first of them" {
  tab = open_tab("/")
  tab.click("Ordinary shift")
  set_threshold(tab, 20, 22)
  expect place(tab) == "Blocked aisle, low battery | 0:11"
  for button in ["Undo", "Redo"] {
    tab.click("Ordinary shift")
    tab.click(button)
    expect place(tab) == "Blocked aisle, low battery | 0:11"
  }
}

test "the open situation stays if it changes too, or if none does" {
  tab = open_tab("/")
  tab.click("Leaking battery")
  move_line(tab, "Deliver", "up")
  expect place(tab) == "Leaking battery | 0:21"
  tab.click("Ordinary shift")
  tab.click(line("Fetch"))
  enter(tab, "Name", "Collect")
  expect place(tab) == "Ordinary shift | 0:00"
}

test "a variant stays open though the edit changes only other situations" {
  tab = open_with(with_sweep(1, :battery, 99, 100))
  tab.click(css(".value[value='99']"))
  move_line(tab, "Deliver", "up")
  expect place(tab) == "Ordinary shift | 0:00" and tab.count(css(".variant")) == 1
}

test "with an outline pinned, it's still this edit's own change that opens a situation" {
  tab = open_tab("/")
  move_line(tab, "Deliver", "up")
  tab.click("Pin the earlier outline")
  tab.click("Ordinary shift")
  tab.click(line("Fetch"))
  enter(tab, "Name", "Collect")
  expect place(tab) == "Ordinary shift | 0:00"
  move_line(tab, "Deliver", "down")
  expect text_of(tab, ".verdict h2") == "No decision has changed"
  expect place(tab) == "Blocked aisle, low battery | 0:13"
}

test "a line can be dragged into another branch, and Escape calls a drag off" {
  tab = open_tab("/")
  tab.point_at(line("Fetch"), 5.0, 5.0)
  tab.pointer_down()
  tab.point_at(line("Recharge"), 5.0, 0.0)
  tab.press("escape")
  tab.pointer_up()
  expect goals(tab) == "Give way | Recharge | Deliver | Fetch" and tab.is_disabled("Undo")

  tab.drag(line("Give way"), line("Fetch"))
  expect goals(tab) == "Recharge | Deliver | Fetch"
}

test "each edit is compared with the one before, unless that outline is pinned" {
  is_pinned = each(false, true)
  tab = open_tab("/")
  move_line(tab, "Deliver", "up")
  if is_pinned { tab.click("Pin the earlier outline") }
  move_line(tab, "Deliver", "down")
  expect text_of(tab, ".verdict h2")
    == if is_pinned { "No decision has changed" } else { "Decisions changed in 2 of 5 situations" }
}

test "a line that's added after the newest was deleted is new to the pinned outline" {
  tab = open_tab("/")
  tab.click("Slippery totes")
  delete_line(tab, "Call for help for 5 s")
  tab.click("Pin the earlier outline")
  tab.click(line("Get a tote"))
  tab.click("Add line")
  tab.click("Timed action")
  expect text_of(tab, ".reason")
    == "In “Get a tote”: “Hold still for 4 s” is new. “Call for help for 5 s” is gone."
}

test "no line is given the id of one that this page has had, however that one went" {
  tab = open_tab("/")
  var ids = Set.of(sample.workspace().outline.lines.map(it => it.id))
  for way_out in ["Undo", "Delete line", "Reset", "Undo"] {
    add_line(tab, "Goal")
    added = saved_work(tab).outline.goals()[4].id
    expect not ids.has(added)
    ids.add(added)
    tab.click(way_out)
    if way_out == "Reset" { tab.click("Replace") }
  }
}
