import random
import ./drawn {
  Edit, Script, drawn_limit, drawn_outline, drawn_situation, drawn_step, sample_after,
}
import ./notation { chore, retry, sequence, when, within }
import ./outline { Node }
import ./replay { Replay, replay }
import ./sample
import ./situation { Event, Situation }
import ./steps { Branch, Condition }
import ./trial { Trial }

// Returns the first change that some edits make in "Blocked aisle, low battery". The sample's goals
// are lines 1, 5, 11 and 17.
fn change_after(edits: [Edit]) -> Change? {
  situation = sample.workspace().situations[0]
  Trial(sample_after(edits), situation).change_from(Trial(sample_after([]), situation))
}

test "with Deliver above Recharge, the robot drives on when its battery falls below 20%" {
  // It starts with 32%, and spends 1% a second.
  expect change_after([:move(11, 5)]) == Change {
    second: 13,
    was: :start(:drive(:dock, :main)),
    now: :continue_with(:drive(:packing, :main)),
    fork: root_id,
    reason: "“Deliver” now gets a turn. “Recharge” is no longer tried.",
  }
}

test "swapping a fallback's children forks in that fallback" {
  change = change_after([:move(9, 8)]) else panic("nothing changed")
  expect (change.second, change.fork, change.now) == (13, 7, Decision.start(:drive(:dock, :back)))
}

test "a changed threshold names the condition, in either direction" {
  lower = change_after([:rewrite(6, :check(Condition { sensor: :battery_low, percent: 10 }))])
  expect lower?.reason == "“Deliver” now gets a turn. “Recharge” now fails at “Battery below 10%?”."
  higher = change_after([:rewrite(6, :check(Condition { sensor: :battery_low, percent: 30 }))])
  expect higher?.second == 3
  expect higher?.reason
    == "“Recharge” used to fail at “Battery below 20%?”. “Fetch” is no longer tried."
}

test "a line that's added, removed or rewritten is named as such" {
  expect change_after([:remove(17)])?.reason == "“Fetch” is gone."
  expect change_after([:rewrite(10, :act(:chore(:charge, 5)))])?.reason == "The line was rewritten."
  added = change_after([:add(:act(:chore(:sound_horn, 1)), 18)])
  expect added?.reason == "“Sound horn for 1 s” is new. “Reach the shelf” is no longer tried."
}

test "a line that now ends the second, or is already done, is named as such" {
  expect change_after([:add(:branch(Branch { flow: :sequence }), 0), :move(26, 1)])?.reason
    == "“Sequence” succeeds first. “Fetch” is no longer tried."

  // The robot starts at packing, so this drive has nothing to do.
  stay = Edit.rewrite(20, :act(:drive(:packing, :main)))
  expect change_after([stay])?.reason
    == "“Get a tote” now gets a turn. “Reach the shelf” is now done already."

  situation = sample.workspace().situations[0]
  undone = Trial(sample_after([]), situation).change_from(Trial(sample_after([stay]), situation))
  expect undone?.reason
    == "“Reach the shelf” used to be done by now. “Get a tote” is no longer tried."
}

test "a move among lines that aren't reached changes nothing" {
  expect change_after([:remove(25)]) is none
}

// Returns the reason for the first change from one list of goals to another, with its second.
fn reason_between(before: [Node], now: [Node]) -> Text {
  situation = Situation {
    start: :shelf,
    events: [Event { trouble: :slippery_tote, from: 0, until: 90 }],
  }

  change = Trial(Outline(now), situation).change_from(Trial(Outline(before), situation))
    else return "Nothing changes."
  "{change.second}: {change.reason}"
}

const grip = retry("Grip", 2, [chore(:pick_up, 3)])
const call = chore(:call_for_help, 5)

test "a branch that's out of time is named, and so is one that no longer is" {
  expect reason_between([grip, call], [within(2, grip), call])
    == "2: “Grip” is out of time. “Call for help for 5 s” now gets a turn."
  expect reason_between([within(2, grip), call], [each(grip, within(5, grip)), call])
    == "2: “Grip” used to be out of time. “Call for help for 5 s” is no longer tried."
  expect reason_between(
    [sequence("Load", [grip]), call],
    [sequence("Load", [within(2, grip)]), call],
  )
    == "2: “Grip” is out of time. “Call for help for 5 s” now gets a turn. “Load” now fails at “Grip”."
}

// At 0:04 both robots do nothing, one between two tries and the other with every goal failed.
test "it's named even if the first change comes later" {
  horn = chore(:sound_horn, 1)
  (plain, limited) = (sequence("", [horn, grip]), sequence("", [horn, within(3, grip)]))
  expect reason_between([plain], [limited])
    == "5: “Grip” is out of time at 0:04. “Sound horn for 1 s” used to be done by now."
  expect reason_between([limited], [plain])
    == "5: “Grip” used to be out of time at 0:04. “Sound horn for 1 s” is now done already."
}

test "it isn't named for a change that it has no part in" {
  horn = chore(:sound_horn, 1)
  expect reason_between([within(2, grip), call], [within(2, grip), horn])
    == "2: The line was rewritten."

  // The limit runs out at 0:03 to no effect, and both robots warn at 0:06.
  is_low = when(:battery_low, percent: 96)
  expect reason_between(
    [sequence("", [is_low, horn, call]), grip],
    [sequence("", [is_low, horn, horn]), within(3, grip)],
  ) == "7: The line was rewritten."
}

// Returns an outline, and the same with another limit on one branch, which is called "Timed".
fn with_two_limits(edit rng: random.Rng, situation: Situation) -> (Outline, Outline, Int) {
  var outline = drawn_outline(edit rng)
  reached = Trial(outline, situation).reached
  branches = outline.lines.filter(line => line.step is :branch(_) and reached.has(line.id))
  line = branches[rng.below(branches.size)]
  :branch(branch) = line.step else panic("these are branches")
  var edited = copy outline
  outline.rewrite(line.id, :branch(Branch { ..branch, name: "Timed" }))
  edited.rewrite(line.id, :branch(Branch { ..branch, name: "Timed", limit: drawn_limit(edit rng) }))
  (outline, edited, line.id)
}

test "whatever a limit changes, the reason names it, and if it never runs out it changes nothing" (
  seed: u32,
) {
  var rng = random.new(seed)
  situation = drawn_situation(edit rng)
  (outline, edited, id) = with_two_limits(edit rng, situation)
  (before, now) = (Trial(outline, situation), Trial(edited, situation))
  if now.change_from(before) is some(change) {
    expect change.reason.contains("“Timed” is out of time")
      or change.reason.contains("“Timed” used to be out of time")
  }

  if (before.played.frames + now.played.frames).all(frame => not frame.out_of_time().has(id)) {
    expect before.played.record == now.played.record
  }
}

fn deeds(played: Replay, until: Int) -> List<(Action, Int, Int)> {
  played.record.runs
    .filter(run => run.from < until)
    .map(run => (run.choice.action, run.from, min(run.until, until)))
}

// The harm would be a robot that acts differently before the page says that it does.
fn expect_same_until_change(before: Replay, now: Replay) {
  second = first_change(before.frames, now.frames) else now.frames.size
  for earlier in 0..min(second + 1, now.frames.size) {
    expect before.frames[earlier].world == now.frames[earlier].world
  }

  expect deeds(before, second) == deeds(now, second)
}

test "until the first change, both robots do just the same" (
  first: List<Edit>,
  more: List<Edit>,
  script: Script,
) {
  expect_same_until_change(
    replay(sample_after(first).root(), script.situation()),
    replay(sample_after(first + more).root(), script.situation()),
  )
}

test "that holds for outlines and situations of every size" (seed: u32) {
  var rng = random.new(seed)
  (outline, situation) = (drawn_outline(edit rng), drawn_situation(edit rng))
  var edited = copy outline
  edited.rewrite(1 + rng.below(outline.lines.size), drawn_step(edit rng))
  expect_same_until_change(replay(outline.root(), situation), replay(edited.root(), situation))
}

test "an action is continued just when its line was chosen a second ago, and hasn't ended" (
  seed: u32,
) {
  var rng = random.new(seed)
  frames = replay(drawn_outline(edit rng).root(), drawn_situation(edit rng)).frames
  for second, frame in frames {
    expect decision(frame) == match frame.choice {
      none => Decision.nothing
      some(choice) if frames.get(second - 1)?.choice?.id == choice.id and frame.ended is none =>
        Decision.continue_with(choice.action)
      some(choice) => Decision.start(choice.action)
    }
  }
}
