import random
import ./drawn { drawn_outline, drawn_situation, drawn_step }
import ./model { Edit, Script, sample_after }
import ./replay { Replay, replay }
import ./sample
import ./steps { Branch, Condition }
import ./trial { Trial }

// Returns the first change that some edits make in "Blocked aisle, low battery". The sample's goals
// are lines 1, 5, 11 and 17.
fn change_after(edits: [Edit]) -> Change? {
  situation = sample.workspace().situations[0]
  Trial(sample_after(edits), situation).change_from(Trial(sample_after([]), situation))
}

test "with Deliver above Recharge, the robot drives on when its battery falls below 20%" {
  // It starts with 32%, and spends 1% a second.
  expect change_after([:move(11, 5)]) == Change {
    second: 13,
    was: :start(:drive(:dock, :main)),
    now: :continue_with(:drive(:packing, :main)),
    fork: root_id,
    reason: "“Deliver” now gets a turn. “Recharge” is no longer tried.",
  }
}

test "swapping a fallback's children forks in that fallback" {
  change = change_after([:move(9, 8)]) else panic("nothing changed")
  expect (change.second, change.fork, change.now) == (13, 7, Decision.start(:drive(:dock, :back)))
}

test "a changed threshold names the condition, in either direction" {
  lower = change_after([:rewrite(6, :check(Condition { sensor: :battery_low, percent: 10 }))])
  expect lower?.reason == "“Deliver” now gets a turn. “Recharge” now fails at “Battery below 10%?”."
  higher = change_after([:rewrite(6, :check(Condition { sensor: :battery_low, percent: 30 }))])
  expect higher?.second == 3
  expect higher?.reason
    == "“Recharge” used to fail at “Battery below 20%?”. “Fetch” is no longer tried."
}

test "a line that's added, removed or rewritten is named as such" {
  expect change_after([:remove(17)])?.reason == "“Fetch” is gone."
  expect change_after([:rewrite(10, :act(:chore(:charge, 5)))])?.reason == "The line was rewritten."
  added = change_after([:add(:act(:chore(:sound_horn, 1)), 18)])
  expect added?.reason == "“Sound horn for 1 s” is new. “Reach the shelf” is no longer tried."
}

test "a line that now ends the second, or is already done, is named as such" {
  expect change_after([:add(:branch(Branch { flow: :sequence }), 0), :move(26, 1)])?.reason
    == "“Sequence” succeeds first. “Fetch” is no longer tried."

  // The robot starts at packing, so this drive has nothing to do.
  stay = Edit.rewrite(20, :act(:drive(:packing, :main)))
  expect change_after([stay])?.reason
    == "“Get a tote” now gets a turn. “Reach the shelf” is now done already."

  situation = sample.workspace().situations[0]
  undone = Trial(sample_after([]), situation).change_from(Trial(sample_after([stay]), situation))
  expect undone?.reason
    == "“Reach the shelf” used to be done by now. “Get a tote” is no longer tried."
}

test "a move among lines that aren't reached changes nothing" {
  expect change_after([:remove(25)]) is none
}

fn deeds(played: Replay, until: Int) -> List<(Action, Int, Int)> {
  played.record.runs
    .filter(run => run.from < until)
    .map(run => (run.choice.action, run.from, min(run.until, until)))
}

// The harm would be a robot that acts differently before the page says that it does.
fn expect_same_until_change(before: Replay, now: Replay) {
  second = first_change(before.frames, now.frames) else now.frames.size
  for earlier in 0..min(second + 1, now.frames.size) {
    expect before.frames[earlier].world == now.frames[earlier].world
  }

  expect deeds(before, second) == deeds(now, second)
}

test "until the first change, both robots do just the same" (
  first: List<Edit>,
  more: List<Edit>,
  script: Script,
) {
  expect_same_until_change(
    replay(sample_after(first).root(), script.situation()),
    replay(sample_after(first + more).root(), script.situation()),
  )
}

test "that holds for outlines and situations of every size" (seed: u32) {
  var rng = random.new(seed)
  (outline, situation) = (drawn_outline(edit rng), drawn_situation(edit rng))
  var edited = copy outline
  edited.rewrite(1 + rng.below(outline.lines.size), drawn_step(edit rng))
  expect_same_until_change(replay(outline.root(), situation), replay(edited.root(), situation))
}

test "an action is continued just when its line was chosen a second ago, and hasn't ended" (
  seed: u32,
) {
  var rng = random.new(seed)
  frames = replay(drawn_outline(edit rng).root(), drawn_situation(edit rng)).frames
  for second, frame in frames {
    expect decision(frame) == match frame.choice {
      none => Decision.nothing
      some(choice) if frames.get(second - 1)?.choice?.id == choice.id and frame.ended is none =>
        Decision.continue_with(choice.action)
      some(choice) => Decision.start(choice.action)
    }
  }
}
