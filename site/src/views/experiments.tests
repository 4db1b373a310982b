import test_tabs { css, open_tab }
import ../helpers { bars, go_to, move_line, store, text_of }
import ../rules/sample

with test_tabs

test "the sample has one action that's never reached, until a situation calls for it" {
  tab = open_tab("/")
  expect text_of(tab, ".problems li") == "1 action never reached"
  expect text_of(tab, ".unreached strong") == "Drive to packing by back aisle"
  expect text_of(tab, ".unreached small")
    == "In “Reach packing”, the lines before it never all fail."
  expect text_of(tab, ".line:has(.never) .words") == "Drive to packing by back aisle"
  tab.click(css(".unreached button"))
  expect tab.value("Aisle") == "back"

  tab.click("Ordinary shift")
  go_to(tab, 10)
  tab.click("Add event")
  tab.click("Main aisle blocked")
  expect tab.is_visible("Every action is tried in some situation.")
    and tab.count(css(".never")) == 0
}

test "putting Deliver first strands the robot, and Undo offers the experiments again" {
  tab = open_tab("/")
  tab.click("Put Deliver above Recharge")
  expect tab.is_visible("Battery flat at 0:33") and not tab.is_visible("Put Deliver above Recharge")
  tab.click("Undo")
  expect tab.is_visible("Put Deliver above Recharge")
}

test "rechecking the battery makes the robot dither at the dock" {
  tab = open_tab("/")
  expect tab.count(css(".flurry")) == 0
  tab.click("Make Recharge recheck the battery")

  // The robot docks at 0:32 with 1%, and has 22% seven seconds later. From then on, it turns back
  // every time that it falls to 19%.
  expect text_of(tab, ".open .first-change strong") == "First change at 0:39"
  expect bars(tab, "Recharge")[..2] == ["0:13–0:39", "0:42–0:45"]
  expect text_of(tab, ".open .finding.warning")
    == "Recharge ⇄ Deliver ⇄ Give way: 22 switches in 0:39–1:29"
  expect text_of(tab, ".problems .warning") == "Rapid switching in 3 situations"
  go_to(tab, 0)
  tab.click(css(".open .finding.warning"))
  expect text_of(tab, ".clock") == "0:39"
  expect tab.bounding_box(css(".flurry")).x == tab.bounding_box(css(".since-change")).x
}

test "charging before driving to the dock leaves both of its drives unreached" {
  tab = open_tab("/")
  tab.click("Charge before reaching the dock")
  expect text_of(tab, ".unreached strong")
    == "Drive to the dock by main aisle | Drive to the dock by back aisle"
  expect text_of(tab, ".reason")
    == "“Deliver” now gets a turn. “Recharge” now fails at “Charge for 20 s”."
}

test "it also leaves two actions that are tried but never get to work" {
  tab = open_tab("/")
  expect not tab.is_visible("Tried, but never gets to work")
  tab.click("Charge before reaching the dock")
  expect text_of(tab, ".problems li")
    == "Expectations broken in 1 situation | 2 actions never reached"
  expect text_of(tab, ".unreached + .workless h2") == "Tried, but never gets to work"
  expect text_of(tab, ".workless button") == "Charge for 20 s | Drive to the shelf by back aisle"
  tab.click(css(".workless button", text: "Drive to the shelf by back aisle"))
  expect text_of(tab, "[aria-selected=true] .words") == "Drive to the shelf by back aisle"
}

test "the edits are offered again when a line is moved back" {
  tab = open_tab("/")
  move_line(tab, "Deliver", "up")
  expect tab.count(css(".experiments")) == 0
  move_line(tab, "Deliver", "down")
  expect tab.count(css(".experiments")) == 1
}

test "they're offered after just those moves that leave the outline reading as the sample's" {
  original = sample.workspace()
  tab = open_tab("/")
  for (id, parent, before) in [
    (11, 0, 17), (11, 0, 5), (4, 1, 99), (3, 1, 99), (7, 5, 10), (7, 1, 2),
  ] {
    var workspace = copy original
    workspace.outline.move(id, parent, workspace.outline.line(before)?.id)
    store(tab, workspace)
    expect tab.is_visible("Put Deliver above Recharge")
      == (workspace.outline.text() == original.outline.text())
  }
}
