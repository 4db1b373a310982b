import ./notation { chore, drive, fallback, retry, sequence, when }
import ./outline { Outline }
import ./situation { Event, Trouble }

fn during(trouble: Trouble, from: Int, until: Int) -> Situation {
  Situation { seconds: 20, events: [Event { trouble, from, until }] }
}

fn runs(goals: [Node], situation: Situation) -> List<Text> {
  replay(Outline(goals).root(), situation).record.runs
    .map(run => "{run.from}-{run.until} {run.choice.action.label()}: {run.ending.name}")
}

test "a tote is fetched and delivered" {
  trip = [drive(:shelf), chore(:pick_up, 1), drive(:packing), chore(:put_down, 2)]
  played = replay(Outline([sequence("", trip)]).root(), Situation { seconds: 20 })
  expect played.record.runs.map(run => run.until) == [8, 9, 17, 19]
  expect played.frames[9].world.robot.is_carrying and not played.frames[8].world.robot.is_carrying
  expect played.frames[19].world.robot
    == Robot { tile: played.frames[0].world.robot.tile, battery: 81, delivered: 1 }
}

test "a drive that meets the barrier fails, and the fallback takes the long way" {
  expect runs(
    [fallback("", [drive(:shelf), drive(:shelf, aisle: :back)])],
    during(:main_blocked, 0, 20),
  )
    == [
      "0-4 Drive to the shelf by main aisle: failed",
      "4-20 Drive to the shelf by back aisle: unfinished",
    ]
}

test "the robot stands still while an interrupted drive brakes" {
  goals = [sequence("", [when(:person_nearby), drive(:dock)], rechecks: true), drive(:shelf)]
  played = replay(Outline(goals).root(), during(:person_nearby, 3, 20))
  expect played.frames[2..6].map(frame => frame.world.robot.tile.x) == [2, 3, 3, 2]
  expect played.frames[2..5].map(frame => frame.is_working) == [true, false, true]
}

test "an action that ends as it loses control has succeeded, and one a second short has done nothing" {
  goals = [sequence("", [when(:person_nearby), chore(:hold_still, 60)]), chore(:pick_up, 3)]
  for (arrival, ending, is_carrying) in [(3, "succeeded", true), (2, "interrupted", false)] {
    situation = Situation { ..during(:person_nearby, arrival, 20), start: :shelf }
    played = replay(Outline(goals).root(), situation)
    expect played.record.runs[0].ending.name == ending
    expect played.frames[19].world.robot.is_carrying == is_carrying
  }
}

test "a retry picks again until the tote holds" {
  situation = Situation { ..during(:slippery_tote, 0, 6), start: :shelf }
  expect runs([retry("", 3, [chore(:pick_up, 2)])], situation) == [
    "0-2 Pick up tote for 2 s: failed",
    "3-5 Pick up tote for 2 s: failed",
    "6-8 Pick up tote for 2 s: succeeded",
  ]
}

test "an empty outline does nothing" { expect runs([], Situation {}).is_empty() }
