import test_tabs { css, open_tab, wait }

with test_tabs

test "a situation plays, pauses and stops at its end" {
  tab = open_tab("/")
  expect tab.texts(css(".readings li")) == ["Battery 37%", "0 delivered"]
  tab.click("Play")
  wait(2600ms)
  tab.click("Pause")
  wait(5s)
  expect tab.texts(css(".clock")) == ["0:10"]
  expect tab.texts(css(".readings li")) == ["Battery 27%", "0 delivered", "Main aisle blocked"]

  tab.click("10×")
  tab.click("Play")
  wait(9s)
  expect tab.texts(css(".clock")) == ["1:29"] and tab.is_visible("Play")
  tab.click("On a second")
  expect tab.texts(css(".clock")) == ["1:29"]
  tab.click("Play")
  expect tab.texts(css(".clock")) == ["0:00"]
}

test "each situation says how it turned out, and opens at its start" {
  tab = open_tab("/")
  expect tab.texts(css(".tally"))[..2]
    == ["2 delivered · lowest battery 6%", "3 delivered · lowest battery 25%"]
  tab.click("On a second")
  tab.click("Slippery totes")
  expect tab.texts(css(".stage h2")) == ["Slippery totes"] and tab.texts(css(".clock")) == ["0:00"]
  expect tab.texts(css(".readings li")) == ["Battery 80%", "0 delivered", "Slippery totes"]
}
