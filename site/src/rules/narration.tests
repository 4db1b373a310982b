import random
import ./decide { Visit }
import ./drawn { drawn_outline, drawn_situation }
import ./notation { chore, drive, fallback, retry, sequence, when, within }
import ./outline { Outline, root_id }
import ./replay { replay }
import ./robot { Outcome }
import ./situation { Situation }
import ./steps { Sensor }
import ./times { clock }

// The story supposes that the action ends in a world that stays as it is, so it's checked wherever
// that's what happened.
test "what the robot is said to try next is what it does" (seed: u32) {
  var rng = random.new(seed)
  outline = drawn_outline(edit rng)
  played = replay(outline.root(), drawn_situation(edit rng))
  for second in 1..played.frames.size {
    (before, frame) = (played.frames[second - 1], played.frames[second])
    story = narrate(outline, played, second - 1).last() else ""
    supposed = if story.starts_with("If this fails") { Outcome.failed } else { Outcome.succeeded }
    if frame.ended != supposed or frame.world != before.world { continue }
    expect story.contains(what_it_does(outline, frame.visit))
  }
}

fn what_it_does(outline: Outline, walk: Visit) -> Text {
  goal = walk.children.last()?.id else root_id
  holder = walk.control().last() else root_id
  match walk.outcome {
    :running => "it tries “{outline.label(holder)}”"
    :succeeded => "“{outline.label(goal)}” succeeds"
    :failed => "it has no other action to try"
  }
}

test "that's so from an action's first second, even if a limit comes before its end" (seed: u32) {
  var rng = random.new(seed)
  outline = drawn_outline(edit rng)
  played = replay(outline.root(), drawn_situation(edit rng))
  for run in played.record.runs.filter(it => it.ending is :succeeded | :out_of_time) {
    frame = played.frames[run.until]
    if played.frames[run.from..run.until].any(it => it.world != frame.world) { continue }

    story = narrate(outline, played, run.from).last() else ""
    expect story.contains("reaches its limit at {clock(run.until)}") == (run.ending == :out_of_time)
    expect story.contains(what_it_does(outline, frame.visit))
  }
}

test "no next try is promised when a limit leaves it no time" {
  (limit, story) = each(
    (1, "Try 1 has failed, and “Unload” reaches its limit in a second."),
    (2, "Try 1 has failed. The next one starts in a second."),
  )

  outline = Outline([within(limit, retry("Unload", 3, [chore(:put_down, 2)]))])
  expect narrate(outline, replay(outline.root(), Situation {}), 0) == [story]
}

test "branches that are out of time in the same second are all named" {
  inner = within(3, sequence("Wait", [chore(:hold_still, 9)]))
  outline = Outline([within(3, fallback("Cope", [inner, chore(:sound_horn, 9)]))])
  expect narrate(outline, replay(outline.root(), Situation {}), 3)
    == ["“Wait” is out of time.", "“Cope” is out of time.", "Every goal has failed."]
}

test "a failure is said to leave nothing to try only if every goal would fail" {
  (sensor, ending) = each(
    (Sensor.carrying, "it has no other action to try."),
    (Sensor.order_waiting, "“Go” succeeds, and the robot rests for a second."),
  )

  outline = Outline([fallback("Go", [drive(:shelf), when(sensor)])])
  expect narrate(outline, replay(outline.root(), Situation {}), 0) == ["If this fails, {ending}"]
}
