import json
import test_tabs { css, open_tab }
import ../helpers { card, delete_line, move_line, store_text, text_of, verdicts }
import ../rules/sample

with test_tabs

test "the sample's expectations are met, until Deliver is put above Recharge" {
  tab = open_tab("/")
  expect verdicts(tab, ".report") == [
    "Battery stays above 0%: Met",
    "Delivers at least 3: Met",
    "Never drives near a person: Met",
    "Hold still within 2 s of Person nearby: Met",
  ]
  expect text_of(tab, ".problems li") == "1 action never reached"

  tab.click("Put Deliver above Recharge")
  expect verdicts(tab, card(1)) == ["Battery stays above 0%: Broken at 0:33, Newly broken"]
  expect text_of(tab, ".turn") == "Newly broken"
  expect text_of(tab, ".problems li") == "Expectations broken in 1 situation"

  tab.click("Undo")
  expect verdicts(tab, card(1)) == ["Battery stays above 0%: Met, Mended"]
  expect text_of(tab, ".turn") == "Mended"
  expect text_of(tab, ".problems li") == "1 action never reached"
}

test "a click on a broken verdict goes to its situation and its second" {
  tab = open_tab("/")
  tab.click("Put Deliver above Recharge")
  tab.click("Slippery totes")
  tab.click("Broken at 0:33")
  expect text_of(tab, ".stage h2") == "Blocked aisle, low battery"
  expect text_of(tab, ".clock") == "0:33" and tab.texts(css(".readings li"))[0] == "Battery 0%"
}

test "a verdict is new against the last outline, or against the pinned one" {
  is_pinned = each(false, true)
  tab = open_tab("/")
  tab.click("Put Deliver above Recharge")
  if is_pinned { tab.click("Pin the earlier outline") }
  move_line(tab, "Hold still for 4 s", "up")
  expect tab.is_visible("Broken at 0:33")
  expect text_of(tab, "{card(1)} .turn") == if is_pinned { "Newly broken" } else { "" }
}

test "a situation counts once, however many of its expectations are broken" {
  tab = open_tab("/")
  delete_line(tab, "Give way")
  expect verdicts(tab, card(3)) == [
    "Never drives near a person: Broken at 0:15, Newly broken",
    "Hold still within 2 s of Person nearby: Broken at 0:17, Newly broken",
  ]
  expect text_of(tab, ".problems .danger") == "Expectations broken in 1 situation"
}

test "work that was saved before there were expectations opens with none" {
  outline = json.encode(sample.workspace().outline)
  situation = `{"name":"Old","seconds":90,"battery":32,"start":"packing","events":[]}`
  tab = open_tab("/")
  store_text(tab, `{"outline":` + outline + `,"situations":[` + situation + "]}")
  tab.reload()
  expect text_of(tab, ".situation .name") == "Old" and verdicts(tab, ".report").is_empty()
}

test "the help explains expectations and sweeps" {
  tab = open_tab("/")
  tab.click("Help")
  expect text_of(tab, ".help h3") == "Expectations | Sweeps | Keys"
  expect tab.has_text(css(".help"), "A value breaks if any expectation is broken there")
}
