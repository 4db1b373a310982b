import ./model { Edit, Script, sample_after }
import ./replay { Replay, replay }
import ./sample
import ./steps { Condition }
import ./trial { Trial }

// Returns the first change that some edits make in "Blocked aisle, low battery". The sample's goals
// are lines 1, 5, 11 and 17.
fn change_after(edits: [Edit]) -> Change? {
  situation = sample.workspace().situations[0]
  Trial(sample_after(edits), situation).change_from(Trial(sample_after([]), situation))
}

test "with Deliver above Recharge, the robot drives on when its battery falls below 20%" {
  // It starts with 32%, and spends 1% a second.
  expect change_after([:move(11, 5)]) == Change {
    second: 13,
    was: :start(:drive(:dock, :main)),
    now: :continue_with(:drive(:packing, :main)),
    fork: root_id,
    reason: "“Deliver” now gets a turn. “Recharge” is no longer tried.",
  }
}

test "swapping a fallback's children forks in that fallback" {
  change = change_after([:move(9, 8)]) else panic("nothing changed")
  expect (change.second, change.fork, change.now) == (13, 7, Decision.start(:drive(:dock, :back)))
}

test "a changed threshold names the condition, in either direction" {
  lower = change_after([:rewrite(6, :check(Condition { sensor: :battery_low, percent: 10 }))])
  expect lower?.reason == "“Deliver” now gets a turn. “Recharge” now fails at “Battery below 10%?”."
  higher = change_after([:rewrite(6, :check(Condition { sensor: :battery_low, percent: 30 }))])
  expect higher?.second == 3
  expect higher?.reason
    == "“Recharge” used to fail at “Battery below 20%?”. “Fetch” is no longer tried."
}

test "a line that's added, removed or rewritten is named as such" {
  expect change_after([:remove(17)])?.reason == "“Fetch” is gone."
  expect change_after([:rewrite(10, :act(:chore(:charge, 5)))])?.reason == "The line was rewritten."
  added = change_after([:add(:act(:chore(:sound_horn, 1)), 18)])
  expect added?.reason == "“Sound horn for 1 s” is new. “Reach the shelf” is no longer tried."
}

test "a move among lines that aren't reached changes nothing" {
  expect change_after([:remove(25)]) is none
}

fn deeds(played: Replay, until: Int) -> List<(Action, Int, Int)> {
  played.record.runs
    .filter(run => run.from < until)
    .map(run => (run.choice.action, run.from, min(run.until, until)))
}

// The harm would be a robot that acts differently before the page says that it does.
test "until the first change, both robots do just the same" (
  first: List<Edit>,
  more: List<Edit>,
  script: Script,
) {
  before = replay(sample_after(first).root(), script.situation())
  now = replay(sample_after(first + more).root(), script.situation())
  second = first_change(before.frames, now.frames) else now.frames.size
  for earlier in 0..min(second + 1, now.frames.size) {
    expect before.frames[earlier].world == now.frames[earlier].world
  }

  expect deeds(before, second) == deeds(now, second)
}
