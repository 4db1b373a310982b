import test_tabs { BrowserTab, css, open_tab }
import ../helpers { add_line, go_to, move_line }

with test_tabs

const style_sheet: Str = embed "../../style.css"

// Returns the color of the goal that an element stands for, as one of style.css's classes.
fn color_of(tab: BrowserTab, selector: Str) -> Text? {
  classes = (tab.attribute(css(selector), "class") else "").words().list()
  Text(try classes.first_where(it => style_sheet.contains("\n.{it} \{ --goal: ")))
}

test "the classes that are handed out are just those that style.css has, each with its own color" {
  rules = style_sheet.lines().filter(it => it.starts_with(".goal-")).map(it => it.cut(' '))
  expect rules.map(it => Text(it.0)) == color_classes.map(it => ".{it}")
  expect Set.of(rules.map(it => Text(it.1 else ""))).size == color_classes.size
}

test "a goal has one color everywhere, and keeps it when it's moved" {
  tab = open_tab("/")
  move_line(tab, "Deliver", "up")
  for selector in [".line.goal.in-control", ".robot", ".narration", ".lane[aria-label='Deliver']"] {
    expect color_of(tab, selector) == "goal-2"
  }
}

test "the robot and the words under it have the color of the goal in control, if there is one" {
  (blue, orange) = (some("goal-2"), some("goal-3"))
  tab = open_tab("/")
  tab.click("Ordinary shift")
  for (second, color) in [(20, blue), (21, none), (22, orange), (44, none)] {
    go_to(tab, second)
    expect color_of(tab, ".robot") == color and color_of(tab, ".narration") == color
  }
}

test "eight goals have eight colors, and the ninth has the first's" {
  tab = open_tab("/")
  for _ in 0..5 { add_line(tab, "Goal") }

  colors = List.filled_by(9, i => color_of(tab, ".goal-lane:nth-child({i + 1})"))
  expect not colors.has(none) and Set.of(colors[..8]).size == 8
  expect colors[8] == color_of(tab, ".lane[aria-label='Give way']")
}
