import ./notation { chore, drive, fallback, retry, sequence, when, within }
import ./outline { Outline }
import ./record { Ending }
import ./situation { Event, Trouble }

fn during(trouble: Trouble, from: Int, until: Int) -> Situation {
  Situation { seconds: 20, events: [Event { trouble, from, until }] }
}

fn runs(goals: [Node], situation: Situation) -> List<Text> {
  replay(Outline(goals).root(), situation).record.runs
    .map(run => "{run.from}-{run.until} {run.choice.action.label()}: {run.ending.name}")
}

test "a tote is fetched and delivered" {
  trip = [drive(:shelf), chore(:pick_up, 1), drive(:packing), chore(:put_down, 2)]
  played = replay(Outline([sequence("", trip)]).root(), Situation { seconds: 20 })
  expect played.record.runs.map(run => run.until) == [8, 9, 17, 19]
  expect played.frames[9].world.robot.is_carrying and not played.frames[8].world.robot.is_carrying
  expect played.frames[19].world.robot
    == Robot { tile: played.frames[0].world.robot.tile, battery: 81, delivered: 1 }
}

test "a drive that meets the barrier fails, and the fallback takes the long way" {
  expect runs(
    [fallback("", [drive(:shelf), drive(:shelf, aisle: :back)])],
    during(:main_blocked, 0, 20),
  )
    == [
      "0-4 Drive to the shelf by main aisle: failed",
      "4-20 Drive to the shelf by back aisle: unfinished",
    ]
}

test "the robot stands still while an interrupted drive brakes" {
  goals = [sequence("", [when(:person_nearby), drive(:dock)], rechecks: true), drive(:shelf)]
  played = replay(Outline(goals).root(), during(:person_nearby, 3, 20))
  expect played.frames[2..6].map(frame => frame.world.robot.tile.x) == [2, 3, 3, 2]
  expect played.frames[2..5].map(frame => frame.is_working) == [true, false, true]
}

test "an action that ends as it loses control has succeeded, and one a second short has done nothing" {
  goals = [sequence("", [when(:person_nearby), chore(:hold_still, 60)]), chore(:pick_up, 3)]
  for (arrival, ending, is_carrying) in [(3, "succeeded", true), (2, "interrupted", false)] {
    situation = Situation { ..during(:person_nearby, arrival, 20), start: :shelf }
    played = replay(Outline(goals).root(), situation)
    expect played.record.runs[0].ending.name == ending
    expect played.frames[19].world.robot.is_carrying == is_carrying
  }
}

test "a retry picks again until the tote holds" {
  situation = Situation { ..during(:slippery_tote, 0, 6), start: :shelf }
  expect runs([retry("", 3, [chore(:pick_up, 2)])], situation) == [
    "0-2 Pick up tote for 2 s: failed",
    "3-5 Pick up tote for 2 s: failed",
    "6-8 Pick up tote for 2 s: succeeded",
  ]
}

test "an empty outline does nothing" { expect runs([], Situation {}).is_empty() }

// The robot has no order until `start`, and so is still fresh then.
fn idle_until(start: Int, later: Event) -> Situation {
  Situation { seconds: 240, events: [Event { trouble: :no_orders, from: 0, until: start }, later] }
}

test "at any second, an interrupted motor gets its time to stop" {
  (first, second, stopping) =
    each((drive(:dock), drive(:dock, aisle: :back), 1), (chore(:pick_up, 5), chore(:pick_up, 4), 2))
  root = Outline([
    sequence("", [when(:person_nearby), second]),
    sequence("", [when(:order_waiting), first]),
  ]).root()

  for at in 1..240 {
    person = Event { trouble: :person_nearby, from: at, until: 240 }
    found = replay(root, Situation { ..idle_until(at - 1, person), start: :shelf }).record.runs
    expect (found[0].from, found[0].until, found[0].ending) == (at - 1, at, :interrupted)
    expect found.get(1)?.from == if at + stopping < 240 { some(at + stopping) } else { none }
  }
}

test "at any second, a fallback moves on when its drive meets the barrier, and not before" {
  either_aisle = fallback("", [drive(:shelf), drive(:shelf, aisle: :back)])
  root = Outline([sequence("", [when(:order_waiting), either_aisle])]).root()
  for at in 4..240 {
    barrier = Event { trouble: :main_blocked, from: 0, until: 240 }
    found = replay(root, idle_until(at - 4, barrier)).record.runs
    expect (found[0].from, found[0].until, found[0].ending) == (at - 4, at, :failed)
    expect (found[1].from, found[1].choice.action) == (at, :drive(:shelf, :back))
  }
}

test "an action that can't fail keeps its fallback to the very last second" {
  length = each(1, 7, 60)
  goals = [fallback("", [chore(:hold_still, length), chore(:sound_horn, 1)])]
  found = replay(Outline(goals).root(), Situation { seconds: 240 }).record.runs
  expect found.map(run => run.from)
    == List.filled_by(240.ceil_div(length + 1), i => i * (length + 1))
  expect found.all(run => run.choice.id == 2 and run.until == min(run.from + length, 240))
}

const long_hold = chore(:hold_still, 60)
const long_call = chore(:call_for_help, 60)

test "a branch that would go on when it's due fails, and its parent goes on in that second" {
  children = [long_hold, chore(:sound_horn, 1)]
  branch = each(
    sequence("", children),
    sequence("", children, rechecks: true),
    fallback("", children),
    fallback("", children, rechecks: true),
    retry("", 9, children),
  )

  expect runs([fallback("", [within(5, branch), long_call])], Situation { seconds: 20 })
    == ["0-5 Hold still for 60 s: out_of_time", "5-20 Call for help for 60 s: unfinished"]
}

test "a success or a failure stands in the second that a branch is due" {
  (until, ending) = each((0, "succeeded"), (20, "failed"))
  situation = Situation { ..during(:slippery_tote, 0, until), start: :shelf }
  goals = [within(3, sequence("", [chore(:pick_up, 3)]))]
  expect runs(goals, situation)[0] == "0-3 Pick up tote for 3 s: {ending}"
  visit = replay(Outline(goals).root(), situation).frames[3].visit.children[0]
  expect visit.outcome.name == ending and not visit.is_out_of_time
}

test "an action that's out of time gets no credit, and its motor still has to stop" {
  goals = [fallback("", [within(2, sequence("", [chore(:pick_up, 3)])), chore(:pick_up, 60)])]
  situation = Situation { seconds: 20, start: :shelf }
  expect runs(goals, situation)
    == ["0-2 Pick up tote for 3 s: out_of_time", "4-20 Pick up tote for 60 s: unfinished"]
  expect replay(Outline(goals).root(), situation).frames.all(it => not it.world.robot.is_carrying)
}

test "an inner branch gets its whole time for each try, while the retry's own clock runs on" {
  goals = [
    fallback("", [within(10, retry("", 9, [within(3, sequence("", [long_hold]))])), long_call]),
  ]
  expect runs(goals, Situation { seconds: 20 }) == [
    "0-3 Hold still for 60 s: out_of_time",
    "4-7 Hold still for 60 s: out_of_time",
    "8-10 Hold still for 60 s: out_of_time",
    "10-20 Call for help for 60 s: unfinished",
  ]
}

test "a branch that's interrupted as it's due isn't out of time, and gets its whole time again" {
  warn = sequence("", [when(:person_nearby), chore(:sound_horn, 1)])
  expect runs([warn, within(5, sequence("", [long_hold]))], during(:person_nearby, 5, 6))[..3] == [
    "0-5 Hold still for 60 s: interrupted",
    "5-6 Sound horn for 1 s: succeeded",
    "7-12 Hold still for 60 s: out_of_time",
  ]
}

test "a recheck as a branch is due starts nothing, and its action is out of time" {
  warn = sequence("", [when(:person_nearby), chore(:sound_horn, 9)])
  goals = [fallback("", [within(5, fallback("", [warn, long_hold], rechecks: true)), long_call])]
  expect runs(goals, during(:person_nearby, 5, 20))
    == ["0-5 Hold still for 60 s: out_of_time", "5-20 Call for help for 60 s: unfinished"]
}

test "every limit runs out at its own second" {
  for limit in 1..=120 {
    root = Outline([within(limit, sequence("", List.filled(3, long_hold)))]).root()
    found = replay(root, Situation { seconds: 240 }).record.runs
    expect found.first_where(run => run.until == limit)?.ending
      == if limit % 60 == 0 { Ending.succeeded } else { Ending.out_of_time }
    expect found.first_where(run => run.from >= limit)?.from == limit + 1
  }
}
