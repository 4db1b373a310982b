import test_tabs { css, wait }
import ../helpers { finish_sweeps, move_line, open_with }
import ../rules/notation { when }
import ../rules/outline { Outline }
import ../rules/sample
import ../rules/sweep { Sweep }
import ../rules/workspace { Workspace }

with test_tabs

// The sample's outline is filled up to a hundred lines, and each situation's blockage is its own.
fn largest() -> Workspace {
  original = sample.workspace()
  goals = original.outline.root().children + List.filled(75, when(:back_blocked))
  situations = List.filled_by(12, i => {
    var situation = original.situations[0]
    situation.seconds = 240
    situation.events[0].from = i
    situation.sweep = Sweep { subject: :battery, from: 0, to: 100 }
    situation
  })

  Workspace { outline: Outline(goals), situations }
}

test "with twelve of the largest sweeps, a second move neither waits nor shows the first's results" {
  set_time_limit(10m)
  tab = open_with(largest())
  expect tab.is_disabled("Full at 100 lines")
  move_line(tab, "Deliver", "up")
  wait(45ms)
  after_first = tab.texts(css(".summary"))
  expect after_first[0].starts_with("Breaks at ") and after_first[11] == "Checking…"

  move_line(tab, "Fetch", "up")
  expect tab.texts(css(".line.goal .words"))[..4] == ["Give way", "Deliver", "Fetch", "Recharge"]
  expect tab.texts(css(".summary")) == List.filled(12, "Checking…")
  var seen = List<List<Text>>()
  while tab.has_text(css(".headline"), "Checking…") {
    wait(10ms)
    seen.push(tab.texts(css(".summary")))
  }

  tab.reload()
  finish_sweeps(tab)
  fresh = tab.texts(css(".summary"))
  expect seen.last() == fresh and fresh[0] != after_first[0]
  for moment in seen {
    for i, summary in moment { expect summary == "Checking…" or summary == fresh[i] }
  }
}
