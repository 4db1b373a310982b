import test_tabs { BrowserTab, css, open_tab }
import ../helpers { delete_line, go_to, line, move_line, text_of }

with test_tabs

fn attribute(tab: BrowserTab, selector: Str, name: Str) -> Text {
  tab.attribute(css(selector), name) else ""
}

test "a card's strip shows its own situation's goals" {
  tab = open_tab("/")

  // In the ordinary shift, the second goal to hold control is Deliver, from 0:11 to 0:21.
  second_stretch = ".situation:nth-of-type(2) .strip rect:nth-child(2)"
  expect (attribute(tab, second_stretch, "x"), attribute(tab, second_stretch, "width"))
    == ("11", "10")
  expect attribute(tab, second_stretch, "class").contains("goal-2")
}

test "a robot that doesn't give way is reported for each second that it drives near a person" {
  tab = open_tab("/")
  delete_line(tab, "Give way")
  tab.click("People on the floor")

  // It drives from 0:15 to 0:19, and from 0:58 to 1:03.
  expect text_of(tab, ".open .finding.danger") == "Drives near a person for 9 s"
  expect tab.count(css(".person")) == 0
  go_to(tab, 15)
  expect tab.count(css(".person")) == 1
}

test "a change inside a goal names the branch where the outlines part" {
  tab = open_tab("/")
  move_line(tab, "Drive to the dock by back aisle", "up")
  expect text_of(tab, ".reason")
    == "In “Reach the dock”: “Drive to the dock by back aisle” now gets a turn. “Drive to the dock by main aisle” is no longer tried."
}

// The pick-up succeeds, and in that same second Deliver takes over.
test "an action that's cut off by an interruption isn't blamed on the lines before it" {
  tab = open_tab("/")
  tab.click("Slippery totes")
  tab.click("Set up")
  tab.click("Delete situation")
  tab.click(line("Fetch"))
  tab.click("Add line")
  tab.click("Timed action")
  expect tab.texts(css(".unreached small")).last()
    == "“Fetch” is interrupted just as the lines before it have all succeeded."
}

fn recheck(tab: BrowserTab, branch: Str) {
  tab.click(line(branch))
  tab.click("Recheck from the top every second")
}

test "shuttling at a barrier is reported as switching inside its goal" {
  tab = open_tab("/")
  expect tab.count(css(".report .warning")) == 0
  recheck(tab, "Reach the dock")
  expect text_of(tab, ".open .finding")
    == "Inside Recharge: 9 switches in 0:16–0:40 | Battery flat at 0:42"
  expect text_of(tab, ".problems .warning") == "Rapid switching in 1 situation"
  tab.click("Ordinary shift")
  tab.click("Inside Recharge: 9 switches in 0:16–0:40")
  expect text_of(tab, ".stage h2") == "Blocked aisle, low battery"
    and text_of(tab, ".clock") == "0:16"
}

test "the blockage has to last for four of those switches" {
  tab = open_tab("/")
  recheck(tab, "Reach the dock")
  tab.type("Main aisle blocked until", "25")
  expect text_of(tab, ".finding.warning") == "Inside Recharge: 4 switches in 0:16–0:25"
  tab.type("Main aisle blocked until", "24")
  expect tab.count(css(".report .warning")) == 0
}

test "a situation with both kinds of switching has both notes, and counts once" {
  tab = open_tab("/")
  recheck(tab, "Reach the dock")
  recheck(tab, "Recharge")
  tab.click("Blocked aisle, low battery")
  tab.type("Main aisle blocked until", "25")
  expect tab.texts(css(".open .finding.warning")) == [
    "Recharge ⇄ Deliver ⇄ Give way: 22 switches in 0:40–1:29",
    "Inside Recharge: 4 switches in 0:16–0:25",
  ]
  expect text_of(tab, ".problems .warning") == "Rapid switching in 3 situations"
}

test "the help explains switching inside a goal" {
  tab = open_tab("/")
  tab.click("Help")
  expect tab.has_text(css(".help"), "A switch inside a goal is an action that's interrupted")
}
