import test_tabs { BrowserTab, css, wait }
import ../helpers {
  card, finish_sweeps, open_with, set_threshold, store, sweep_results, text_of, verdicts,
  with_sweep,
}
import ../rules/expectation { Response }

with test_tabs

test "a sweep says where it breaks, and is run again after each edit" {
  tab = open_with(with_sweep(0, :battery, 20, 50))
  expect sweep_results(tab) == "Breaks at 13 of 31: 26–31%, 35–41%"
  expect text_of(tab, ".swept") == "Sweep 20–50%: Starting battery"
  expect tab.count(css(".value")) == 31
  expect verdicts(tab, card(1)) == ["Battery stays above 0%: Met"]
  expect text_of(tab, ".problems li")
    == "Expectations broken in 1 situation | 1 action never reached"

  set_threshold(tab, 20, 25)
  expect sweep_results(tab) == "Breaks at 2 of 31: 45–46% | Newly breaking: 45–46%"
  (red, cells) = (tab.bounding_box(css(".values .breaks")), tab.bounding_boxes(css(".value")))
  expect (red.x - cells[25].x).abs() < 1.0 and (red.x + red.width - cells[27].x).abs() < 1.0

  set_threshold(tab, 25, 30)
  expect sweep_results(tab) == "Holds at all 31" and tab.count(css(".values .breaks")) == 0
}

test "an unfinished sweep says so, and shows nothing of its last result" {
  tab = open_with(with_sweep(0, :battery, 20, 50))
  finish_sweeps(tab)
  if each(true, false) {
    set_threshold(tab, 20, 25)
  } else {
    tab.click("Remove Main aisle blocked")
  }

  expect text_of(tab, ".summary, .newly") == "Checking…" and tab.count(css(".values path")) == 0
  expect tab.texts(css(".problems li")).has("Checking…")
    and tab.count(css(".problems .danger")) == 0
}

test "values are newly breaking against the pinned outline, if there is one" {
  is_pinned = each(false, true)
  tab = open_with(with_sweep(0, :battery, 20, 50))
  set_threshold(tab, 20, 25)
  if is_pinned { tab.click("Pin the earlier outline") }
  set_threshold(tab, 25, 20)
  expect sweep_results(tab)
    == "Breaks at 13 of 31: 26–31%, 35–41%"
      + if is_pinned { "" } else { " | Newly breaking: 26–31%, 35–41%" }
}

test "a situation that's broken and whose sweep breaks counts once" {
  tab = open_with(with_sweep(0, :battery, 20, 50))
  tab.click("Put Deliver above Recharge")
  finish_sweeps(tab)
  expect tab.is_visible("Broken at 0:33") and tab.count(css(".summary.danger")) == 1
  expect text_of(tab, ".problems li") == "Expectations broken in 1 situation"
}

test "a sweep with no expectation says that it needs one" {
  tab = open_with(with_sweep(3, :battery, 0, 100))
  expect text_of(tab, ".summary") == "The sweep needs an expectation."
  expect text_of(tab, ".problems li") == "1 action never reached"
}

test "a result doesn't move the report during a press" {
  tab = open_with(with_sweep(0, :battery, 20, 50))
  set_threshold(tab, 20, 25)
  tab.hover("Ordinary shift")
  tab.pointer_down()
  wait(1s)
  expect text_of(tab, ".summary") == "Checking…"
  tab.pointer_up()
  expect text_of(tab, ".stage h2") == "Ordinary shift"
    and sweep_results(tab).starts_with("Breaks at 2 ")
}

test "a sweep that tests nothing says so, and neither holds nor is broken" {
  var workspace = with_sweep(1, :battery, 0, 100)
  workspace.situations[1].expectations = [
    :responds(Response { chore: :hold_still, seconds: 2, trouble: :person_nearby }),
  ]
  tab = open_with(workspace)
  expect sweep_results(tab) == "Not tested at 101 of 101: 0–100%"
  expect tab.count(css(".sweep :is(.success, .holds)")) == 0
  expect text_of(tab, ".problems li") == "1 action never reached"

  workspace.situations[1].expectations.push(:delivers(1))
  store(tab, workspace)
  expect sweep_results(tab) == "Breaks at 2 of 101: 0–1%"
}

test "values that test nothing are told apart from those that hold, and those that break" {
  var workspace = with_sweep(2, :event(0), 80, 90)
  workspace.situations[2].events.truncate(1)
  tab = open_with(workspace)
  tab.click("People on the floor")
  expect sweep_results(tab) == "Holds at all 11"

  tab.click("Remove Never drives near a person")
  expect sweep_results(tab) == "Holds at 8 of 11 | Not tested at 3 of 11: 1:28–1:30"
  expect text_of(tab, ".summary.success") == "Holds at 8 of 11"
  expect span_of(tab, "holds") == (0, 8) and span_of(tab, "untested") == (8, 11)

  tab.click("Edit Hold still within 2 s of Person nearby")
  tab.type(css("dialog input"), "1")
  tab.click("Save")
  expect sweep_results(tab) == "Breaks at 9 of 11: 1:20–1:28 | Not tested at 2 of 11: 1:29–1:30"
  expect span_of(tab, "untested") == (9, 11) and tab.count(css(".sweep :is(.success, .holds)")) == 0
}

// Returns which of the strip's eleven places one kind of bar begins and ends at.
fn span_of(tab: BrowserTab, kind: Str) -> (Int, Int) {
  (strip, bars) = (tab.bounding_box(css(".values")), tab.bounding_box(css(".values .{kind}")))
  places = [bars.x, bars.x + bars.width].map(x => ((x - strip.x) * 11.0 / strip.width).round())
  (places[0].to_int_clamped(0, 11), places[1].to_int_clamped(0, 11))
}
