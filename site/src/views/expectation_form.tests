import json
import test_tabs { BrowserTab, css, open_tab }
import ../helpers { card, enter, saved_text, store, text_of, verdicts }
import ../rules/sample

with test_tabs

fn change(tab: BrowserTab, expected: Str, field: Str, text: Str) {
  tab.click("Edit {expected}")
  enter(tab, field, text)
}

fn add_response(tab: BrowserTab, chore: Str, seconds: Int, trouble: Str = "Person nearby") {
  tab.click("Add expectation")
  tab.type("The robot", "Answers a trouble in time")
  tab.type("With the action", chore)
  tab.type("Within, in seconds", "{seconds}")
  tab.type("Of the trouble", trouble)
  tab.click("Save")
}

test "expectations are changed and added, and outlast a reload" {
  tab = open_tab("/")
  change(tab, "Battery stays above 0%", "Stays above, in percent", "1")
  tab.click("Ordinary shift")
  change(tab, "Delivers at least 3", "Totes, at least", "4")
  add_response(tab, "Sound horn", 0)
  tab.click("People on the floor")
  change(tab, "Hold still within 2 s of Person nearby", "Within, in seconds", "1")
  add_response(tab, "Sound horn", 0)
  for _ in 0..2 {
    expect verdicts(tab, ".report") == [
      "Battery stays above 1%: Broken at 0:32",
      "Delivers at least 4: Broken at 1:29",
      "Sound horn within 0 s of Person nearby: Not tested",
      "Never drives near a person: Met",
      "Hold still within 1 s of Person nearby: Broken at 0:16",
      "Sound horn within 0 s of Person nearby: Met",
    ]
    expect text_of(tab, ".problems .danger") == "Expectations broken in 3 situations"
    tab.reload()
  }
}

test "a person who comes at the very end is judged only if there's an answer or a deadline" {
  tab = open_tab("/")
  add_response(tab, "Hold still", 2)
  tab.type("Person nearby until", "90")
  tab.type("Person nearby from", "87")
  expect verdicts(tab, card(1))[1] == "Hold still within 2 s of Person nearby: Met"
  tab.type("Person nearby from", "88")
  expect verdicts(tab, card(1))[1] == "Hold still within 2 s of Person nearby: Not tested"
  expect tab.count(css(".problems .danger")) == 0
  change(tab, "Hold still within 2 s of Person nearby", "Within, in seconds", "1")
  expect verdicts(tab, card(1))[1] == "Hold still within 1 s of Person nearby: Broken at 1:29"
}

test "both outlines are judged by the present expectations" {
  tab = open_tab("/")
  tab.click("Put Deliver above Recharge")
  change(tab, "Battery stays above 0%", "Stays above, in percent", "1")

  // This robot works without a pause from 32%. The earlier one broke it too, a second later.
  expect verdicts(tab, card(1)) == ["Battery stays above 1%: Broken at 0:31"]
}

test "there are at most six, and each change is one step to undo" {
  tab = open_tab("/")
  record = text_of(tab, "tbody td")
  for seconds in 1..=5 {
    add_response(tab, "Charge", seconds, trouble: "Main aisle blocked")
  }

  expect tab.is_disabled("Add expectation") and text_of(tab, "tbody td") == record
  all_six = verdicts(tab, card(1))
  expect all_six[5] == "Charge within 5 s of Main aisle blocked: Broken at 0:15"

  tab.click("Remove Charge within 1 s of Main aisle blocked")
  expect verdicts(tab, card(1)) == all_six[..1] + all_six[2..] and tab.is_enabled("Add expectation")
  tab.click("Undo")
  expect verdicts(tab, card(1)) == all_six
  tab.click("Undo")
  expect verdicts(tab, card(1)) == all_six[..5]
}

test "a number that's blank or out of range isn't saved, and nor is one that's canceled" {
  set_time_limit(3m)
  tab = open_tab("/")
  for (kind, field, texts) in [
    ("Delivers enough totes", "Totes, at least", ["", "0", "21"]),
    ("Keeps some battery", "Stays above, in percent", ["-1", "100", "2.5"]),
    ("Answers a trouble in time", "Within, in seconds", ["", "-1", "61"]),
  ] {
    tab.click("Add expectation")
    tab.type("The robot", kind)
    for text in texts {
      enter(tab, css("dialog input"), text)
      expect tab.is_visible("Save")
    }

    tab.type(field, "7")
    tab.click("Cancel")
    expect tab.is_disabled("Undo")
  }
}

test "the form closes if another tab changes its situation" {
  tab = open_tab("/")
  tab.click("Edit Battery stays above 0%")
  var theirs = sample.workspace()
  theirs.situations[0].expectations = [:no_close_call]
  store(tab, theirs)
  expect not tab.is_visible("Save") and saved_text(tab) == json.encode(theirs)
}

test "a click on Add expectation keeps what was being typed in Set up" {
  tab = open_tab("/")
  tab.click("Set up")
  tab.type("Starting battery, in percent", "35")
  tab.click("Add expectation")
  tab.click("Save")
  expect verdicts(tab, card(1))
    == ["Battery stays above 0%: Broken at 0:36", "Delivers at least 1: Met"]
}
