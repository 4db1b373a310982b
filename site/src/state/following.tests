import test_tabs { BrowserTab, css, open_tab }
import ../helpers { finish_sweeps, move_line, open_with, set_threshold, text_of, with_sweep }

with test_tabs

// All of it is in the window, and none is scrolled under the headline.
fn is_in_view(tab: BrowserTab, selector: Str) -> Bool {
  (box, top) = (tab.bounding_box(css(selector)), tab.bounding_box(css(".headline")))
  top.y >= 0.0 and box.y >= top.y + top.height - 1.0 and box.y + box.height <= 721.0
}

test "after an edit, the report shows both its headline and the open card" {
  tab = open_tab("/")
  tab.resize(1280, 720)
  tab.click("Leaking battery")
  tab.click("Put Deliver above Recharge")
  expect text_of(tab, ".headline h2") == "Decisions changed in 2 of 5 situations"
  expect text_of(tab, ".open .first-change strong") == "First change at 0:21"
  expect is_in_view(tab, ".open") and is_in_view(tab, ".open .reason")

  tab.click("Slippery totes")
  tab.click("Undo")
  expect text_of(tab, ".open .name") == "Blocked aisle, low battery" and is_in_view(tab, ".open")
}

test "it still does once the sweeps have made the cards taller, unless the person has scrolled" {
  var workspace = with_sweep(0, :battery, 0, 100)
  workspace.situations[4] = workspace.situations[0]
  has_scrolled = each(false, true)
  tab = open_with(workspace)
  tab.resize(1280, 720)
  tab.click(css(".situation:last-child .name"))
  set_threshold(tab, 20, 25)
  expect is_in_view(tab, ".open")
  if has_scrolled { tab.scroll_by(css(".open"), 0.0, -2000.0) }
  finish_sweeps(tab)
  expect tab.count(css(".open .newly")) == 1 and is_in_view(tab, ".open") == not has_scrolled
}

test "of a card that's too tall, it shows the top" {
  var workspace = with_sweep(0, :battery, 0, 100)
  workspace.situations[0].expectations = List.filled(6, workspace.situations[2].expectations[1])
  tab = open_with(workspace)
  tab.resize(1280, 720)
  set_threshold(tab, 20, 22)
  tab.hover(css(".unreached h2"))
  expect not is_in_view(tab, ".open .name")
  tab.click("Undo")
  expect not is_in_view(tab, ".open")
  expect is_in_view(tab, ".open .name") and is_in_view(tab, ".open .reason")
}

test "a narrow window isn't scrolled away from the outline" {
  tab = open_tab("/")
  tab.resize(390, 720)
  tab.click("Slippery totes")
  move_line(tab, "Deliver", "up")
  expect text_of(tab, ".stage h2") == "Blocked aisle, low battery"
  expect tab.bounding_box(css(".stage h2")).y < 0.0 and tab.bounding_box(css(".open")).y > 500.0
}
