import test_tabs { css, open_tab }
import ../helpers { bars, go_to, goals, move_line, open_with, text_of }
import ../rules/sample
import ../rules/steps { Branch }

with test_tabs

test "a move replays every situation, and goes to the first decision that changed" {
  tab = open_tab("/")
  move_line(tab, "Deliver", "up")
  expect goals(tab) == "Give way | Deliver | Recharge | Fetch"
  expect text_of(tab, ".headline h2") == "Decisions changed in 2 of 5 situations"
  expect text_of(tab, ".first-change strong") == "First change at 0:13 | First change at 0:21"
  expect text_of(tab, ".open .was") == "Drive to the dock by main aisle"
  expect text_of(tab, ".open .now") == "Drive to packing by main aisle, continued"
  expect text_of(tab, ".reason") == "“Deliver” now gets a turn. “Recharge” is no longer tried."
  expect text_of(tab, ".clock") == "0:13"
  expect tab.texts(css(".tally"))[0] == "1 delivered (was 2) · lowest battery 0% (was 1%)"
  expect text_of(tab, ".finding.danger") == "Battery flat at 0:33"
}

test "the outline, the timeline and the floor all show how it went before" {
  tab = open_tab("/")
  expect bars(tab, "Before the edit").is_empty()
  move_line(tab, "Deliver", "up")
  expect text_of(tab, ".line:has(.change-badge) .words")
    == "Drive to packing by main aisle | Drive to the dock by main aisle"
  expect text_of(tab, ".change-badge") == "now | before"
  expect bars(tab, "Before the edit")[..3]
    == ["Fetch, 0:00–0:11", "Deliver, 0:11–0:13", "Recharge, 0:13–0:52"]
  expect tab.bounding_box(css(".since-change")).x == tab.bounding_boxes(css(".before .bar"))[2].x
  expect tab.count(css(".ghost-robot")) == 0

  // By now the earlier robot is at the dock, and this one is stranded a tile short of it.
  go_to(tab, 40)
  expect (tab.attribute(css(".ghost-robot"), "style") else "").contains("110px 246px")
  expect (tab.attribute(css(".robot"), "style") else "").contains("110px 194px")
  expect text_of(tab, ".change-badge") == ""
}

// The deeper a line is, the less room it has.
test "a badge leaves all of its line's words to be read" {
  set_time_limit(3m)
  (width, extra_depth) = each((1280, 0), (1280, 3), (360, 0), (360, 6))
  var workspace = sample.workspace()
  drive = workspace.outline.lines.first_where(
    it => it.step.label() == "Drive to the dock by main aisle"
  ) else panic("the sample has this line")
  var parent = copy drive.parent
  for _ in 0..extra_depth {
    inner =
      workspace.outline.add(:branch(Branch { flow: :sequence }), parent) else panic("there's room")
    workspace.outline.move(inner, parent, drive.id)
    workspace.outline.move(drive.id, inner, none)
    parent = inner
  }

  tab = open_with(workspace)
  tab.resize(width, 720)
  tab.click("Leaking battery")
  move_line(tab, "Deliver", "up")
  row = "[role=treeitem]:has(.change-badge.was)"
  expect text_of(tab, "{row} .words") == "Drive to the dock by main aisle"
  for is_hovered in [false, true] {
    if is_hovered { tab.hover(css("{row} .words")) }
    (words, around) = (tab.bounding_box(css("{row} .words")), tab.bounding_box(css(row)))
    expect not tab.overflows_horizontally(css("{row} .words"))
    expect not words.overlaps(tab.bounding_box(css("{row} .change-badge")))
    expect around.y <= words.y and words.y + words.height <= around.y + around.height
  }
}

test "a change in another situation is a click away" {
  tab = open_tab("/")
  move_line(tab, "Deliver", "up")
  tab.click(css(".situation:last-child .first-change"))
  expect text_of(tab, ".stage h2") == "Leaking battery" and text_of(tab, ".clock") == "0:21"
  expect text_of(tab, ".reason") == "“Deliver” succeeds first. “Recharge” is no longer tried."
}
