import test_tabs { BrowserTab, css, open_tab, wait }
import ./helpers { go_to, text_of }

with test_tabs

test "a situation plays, pauses and stops at its end" {
  tab = open_tab("/")
  expect tab.texts(css(".readings li")) == ["Battery 32%", "0 delivered"]
  tab.click("Play")
  wait(2600ms)
  tab.click("Pause")
  wait(5s)
  expect tab.texts(css(".clock")) == ["0:10"]
  expect tab.texts(css(".readings li")) == ["Battery 22%", "0 delivered", "Main aisle blocked"]

  tab.type("Speed", "10×")
  tab.click("Play")
  wait(9s)
  expect tab.texts(css(".clock")) == ["1:29"] and tab.is_visible("Play")
  tab.click("On a second")
  expect tab.texts(css(".clock")) == ["1:29"]
  tab.click("Play")
  expect tab.texts(css(".clock")) == ["0:00"]
}

test "each situation says how it turned out, and opens at its start" {
  tab = open_tab("/")
  expect tab.texts(css(".tally"))[..2]
    == ["2 delivered · lowest battery 1%", "3 delivered · lowest battery 25%"]
  tab.click("On a second")
  tab.click("Slippery totes")
  expect tab.texts(css(".stage h2")) == ["Slippery totes"] and tab.texts(css(".clock")) == ["0:00"]
  expect tab.texts(css(".readings li")) == ["Battery 75%", "0 delivered", "Slippery totes"]
}

test "the outline shows who holds control, and what it interrupts" {
  tab = open_tab("/")
  expect text_of(tab, ".in-control .words")
    == "Fetch | Reach the shelf | Drive to the shelf by main aisle"
  expect text_of(tab, ".story") == "If this fails, it tries “Drive to the shelf by back aisle”."
  expect text_of(tab, ".interrupted .words") == ""

  go_to(tab, 13)
  expect text_of(tab, ".control") == "Recharge › Reach the dock › Drive to the dock by main aisle"
  expect text_of(tab, ".story")
    == "Interrupts “Drive to packing by main aisle” in “Deliver”. Waits for the wheels to stop."
  expect text_of(tab, ".interrupted .words")
    == "Deliver | Reach packing | Drive to packing by main aisle"

  go_to(tab, 18)
  expect text_of(tab, ".in-control .words")
    == "Recharge | Reach the dock | Drive to the dock by back aisle"
  expect lines_marked(tab, "failed at 0:18") == "Give way | Person nearby?"
  expect lines_marked(tab, "failed at 0:15") == "Drive to the dock by main aisle"
  expect lines_marked(tab, "succeeded at 0:13") == "Battery below 20%?"
}

fn lines_marked(tab: BrowserTab, mark: Str) -> Text {
  text_of(tab, ".line:has([aria-label='{mark}']) .words")
}

test "a second with no action says why" {
  tab = open_tab("/")
  tab.click("Slippery totes")
  go_to(tab, 10)
  expect text_of(tab, ".story") == "If this fails, it tries “Grip” again."
  go_to(tab, 11)
  expect text_of(tab, ".story") == "Try 1 has failed. The next one starts in a second."

  tab.click("Ordinary shift")
  go_to(tab, 11)
  expect lines_marked(tab, "succeeded at 0:11") == "Carrying a tote? | Pick up tote for 3 s"
  go_to(tab, 21)
  expect text_of(tab, ".control") == "Nothing holds control"
  expect text_of(tab, ".story")
    == "“Deliver” has succeeded, so no later goal is tried in this second."
  go_to(tab, 44)
  expect text_of(tab, ".story") == "Every goal has failed."
}

test "the page fits a phone, a tablet and a laptop" {
  tab = open_tab("/")
  tab.resize(each(360, 820, 1280), 720)
  tab.click("Make Recharge recheck the battery")
  tab.click(css(".line .words", text: "Grip"))
  expect not tab.overflows_horizontally(css("html"))
  expect not tab.bounding_box(css(".outline")).overlaps(tab.bounding_box(css(".timeline")))
}
