import test_tabs { css, open_tab }
import ../helpers { bars, enter, go_to, text_of }

with test_tabs

test "the lanes show each goal's turns and each motor's actions" {
  tab = open_tab("/")
  expect bars(tab, "Recharge") == ["0:13–0:52"]
  expect bars(tab, "Deliver") == ["0:11–0:13", "0:53–0:57", "1:09–1:10", "1:17–1:26"]
  expect bars(tab, "Siren") == ["Sound horn for 2 s, 1:10–1:12, succeeded"]
  expect bars(tab, "Wheels")[..5] == [
    "Drive to the shelf by main aisle, 0:00–0:08, succeeded",
    "Drive to packing by main aisle, 0:11–0:13, interrupted",
    "Stopping, 0:13–0:14",
    "Drive to the dock by main aisle, 0:14–0:15, failed",
    "Drive to the dock by back aisle, 0:15–0:32, succeeded",
  ]

  battery = tab.attribute(css(".battery polyline"), "points") else ""
  expect battery.starts_with("0,68 1,69 ") and battery.contains(" 32,99 33,96 ")
}

test "a bar begins and ends where the cursor stands at those seconds" {
  tab = open_tab("/")
  bar = tab.bounding_box(css(".lane[aria-label='Recharge'] .bar"))
  for (second, x) in [(13, bar.x), (52, bar.x + bar.width)] {
    go_to(tab, second)
    expect (tab.bounding_box(css(".cursor")).x + 1.0 - x).abs() < 1.0
  }
}

test "dragging along a lane goes to the second under the pointer, until it's let go" {
  tab = open_tab("/")
  track = css(".lane[aria-label='Lift'] .track")
  second_width = tab.bounding_box(track).width / 90.0
  tab.point_at(track, 30.5 * second_width, 5.0)
  tab.pointer_down()
  expect text_of(tab, ".clock") == "0:30"
  tab.point_at(track, 60.5 * second_width, 5.0)
  tab.pointer_up()
  tab.point_at(track, 5.0, 5.0)
  expect text_of(tab, ".clock") == "1:00"
}

test "the robot and its route are drawn where they are" {
  tab = open_tab("/")
  go_to(tab, 30)
  robot = tab.bounding_box(css(".robot .body"))
  packing = tab.bounding_boxes(css(".station"))[0]
  expect (robot.y + robot.height / 2.0 - packing.y - packing.height / 2.0).abs() < 1.0
  expect packing.x < robot.x < packing.x + 2.0 * packing.width
  expect tab.attribute(css(".route"), "points") == "110,142 110,194 110,246"
  expect tab.count(css(".robot .tote")) == 1
  expect tab.attribute(css(".barrier"), "transform") == "translate(425 142)"
  go_to(tab, 60)
  expect tab.count(css(".robot .tote")) == 0 and tab.count(css(".barrier")) == 0
}

test "a longer situation's ruler has its marks further apart" {
  tab = open_tab("/")
  tab.click("Set up")
  for (seconds, marks) in [
    (60, "0:00 0:10 0:20 0:30 0:40 0:50 1:00"),
    (61, "0:00 0:15 0:30 0:45 1:00"),
    (120, "0:00 0:15 0:30 0:45 1:00 1:15 1:30 1:45 2:00"),
    (121, "0:00 1:00 2:00"),
  ] {
    enter(tab, "Length, in seconds", "{seconds}")
    expect tab.texts(css(".tick")).join(" ") == marks
  }
}
