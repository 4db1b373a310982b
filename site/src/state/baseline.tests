import test_tabs { open_tab }
import ../helpers { add_line, delete_line, line, move_line, saved_work, text_of }
import ../rules/sample

with test_tabs

test "each edit is compared with the one before, unless that outline is pinned" {
  pins_it = each(false, true)
  tab = open_tab("/")
  move_line(tab, "Deliver", "up")
  if pins_it { tab.click("Pin the earlier outline") }
  move_line(tab, "Deliver", "down")
  expect text_of(tab, ".headline h2")
    == if pins_it { "No decision has changed" } else { "Decisions changed in 2 of 5 situations" }
}

test "a line that's added after the newest was deleted is new to the pinned outline" {
  tab = open_tab("/")
  tab.click("Slippery totes")
  delete_line(tab, "Call for help for 5 s")
  tab.click("Pin the earlier outline")
  tab.click(line("Get a tote"))
  tab.click("Add line")
  tab.click("Timed action")
  expect text_of(tab, ".reason")
    == "In “Get a tote”: “Hold still for 4 s” is new. “Call for help for 5 s” is gone."
}

test "no line is given the id of one that this page has had, however that one went" {
  tab = open_tab("/")
  var ids = Set.of(sample.workspace().outline.lines.map(it => it.id))
  for way_out in ["Undo", "Delete line", "Reset", "Undo"] {
    add_line(tab, "Goal")
    added = saved_work(tab).outline.goals()[4].id
    expect not ids.has(added)
    ids.add(added)
    tab.click(way_out)
    if way_out == "Reset" { tab.click("Replace") }
  }
}
