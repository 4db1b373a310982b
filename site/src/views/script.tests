import test_tabs { css, open_tab, role }
import ../helpers { go_to, text_of }

with test_tabs

test "removing an event leaves the other with its own times" {
  tab = open_tab("/")
  tab.click("Remove Main aisle blocked")
  expect tab.value("Person nearby from") == "70" and tab.value("Person nearby until") == "74"
  tab.click("Remove Person nearby")
  expect tab.is_visible("Nothing goes wrong yet.")
}

test "an event is drawn at its seconds on the timeline, and in its aisle on the floor" {
  tab = open_tab("/")
  go_to(tab, 13)
  tab.click("Add event")
  tab.click(role(:menuitem, "Back aisle blocked"))
  expect tab.bounding_boxes(css(".barrier .board"))
      .map(box => box.y < tab.bounding_box(css(".robot")).y - 40.0)
    == [false, true]

  band = tab.bounding_boxes(css(".band"))[2]
  for (second, x) in [(13, band.x), (28, band.x + band.width)] {
    go_to(tab, second)
    expect (tab.bounding_box(css(".cursor")).x + 1.0 - x).abs() < 1.0
  }
}

test "an event that's added near the end stops there" {
  tab = open_tab("/")
  go_to(tab, 80)
  tab.click("Add event")
  tab.click(role(:menuitem, "Charger off"))
  expect text_of(tab, ".times") == "0:10–0:44 | 1:10–1:14 | 1:20–1:30"
}
