import test_tabs { css, open_tab }
import ../helpers { line, text_of }

with test_tabs

test "a click on a card keeps the percent that was being typed, and opens the card" {
  (width, height) = each((1440, 900), (1280, 720))
  tab = open_tab("/")
  tab.resize(width, height)
  tab.click(line("Battery below 20%?"))
  tab.type("Percent", "40")
  tab.click("Slippery totes")
  expect tab.is_visible(line("Battery below 40%?"))
  expect text_of(tab, ".stage h2") == "Slippery totes"
  expect text_of(tab, ".verdict h2") == "Decisions changed in 5 of 5 situations"
}
