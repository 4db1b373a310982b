// What must never happen in a replay, in an engineer's words. The rules are claimed beside the
// code. These are worded without them, so that a slip in a rule shows up here.
import ./choosing { runs_only }
import ./decide { Visit, follows_rules, is_fair_try, resumed_children }
import ./outline { Node }
import ./replay { Frame, Replay, replay }
import ./robot { is_barred }
import ./situation { Situation }
import ./steps { Action }

// The action was working, and lost control at this second without having ended by itself.
spec fn is_displaced(frames: [Frame], second: Int, action: Action) -> Bool {
  1 <= second < frames.size
    and frames[second - 1].is_working
    and frames[second - 1].choice?.action == action
    and frames[second].ended is none
    and frames[second].choice != frames[second - 1].choice
}

spec fn needs_wheels(action: Action) -> Bool {
  action is :drive(_, _) | :chore(:charge | :hold_still, _)
}

spec fn needs_lift(action: Action) -> Bool { action is :chore(:pick_up | :put_down, _) }

// An action on the wrong motor would wait for no reason, or not wait when it should.
pub proof fn each_action_has_its_motor(action: Action) {
  claim (action.motor() == :wheels) == needs_wheels(action)
  claim (action.motor() == :lift) == needs_lift(action)
}

// Nothing drives, charges or locks the wheels in the second that a displaced drive is braking.
pub proof fn wheels_get_time_to_stop(played: Replay, second: Int, action: Action) {
  require action is :drive(_, _) and is_displaced(played.frames, second, action)

  frame = played.frames[second]
  claim if frame.is_working and frame.choice is some(choice) { not needs_wheels(choice.action) }
}

// Nothing lifts in the two seconds that a displaced lift takes to stop.
pub proof fn lift_gets_time_to_stop(played: Replay, second: Int, action: Action) {
  require needs_lift(action) and is_displaced(played.frames, second, action)
  claim every at in second..min(second + 2, played.frames.size) {
    if played.frames[at].is_working and played.frames[at].choice is some(choice) {
      not needs_lift(choice.action)
    }
  }
}

// The robot never moves without a drive on record, with a flat battery, or through a barrier.
pub proof fn no_move_is_impossible(played: Replay, second: Int) {
  require 0 <= second < played.frames.size - 1

  (world, next) = (played.frames[second].world, played.frames[second + 1].world.robot.tile)

  require next != world.robot.tile

  claim world.robot.battery > 0 and not is_barred(world, next)

  // It goes a tile at a time, so it can't jump a barrier either. Those stand in rows 2 and 0.
  here = world.robot.tile
  claim (next.x - here.x).abs() + (next.y - here.y).abs() == 1
  claim if (here.x <= 4) != (next.x <= 4) {
    not (here.y == 2 and world.troubles.has(:main_blocked))
      and not (here.y == 0 and world.troubles.has(:back_blocked))
  }

  claim any run in played.record.runs {
    run.choice.action is :drive(_, _) and run.from <= second < run.until
  }
}

// No line is written off without cause. Each condition or action that a walk has as failed did fail
// at the second that it gives, even if a fallback is remembering that from earlier.
pub proof fn no_failure_is_made_up(played: Replay, second: Int) {
  require 0 <= second < played.frames.size
  claim has_real_failures(played, played.root, played.frames[second].visit)

  frame = played.frames[second]
  if second > 0 { no_failure_is_made_up(played, second - 1) }
  fair_try_fails_for_real(
    played,
    second,
    played.root,
    played.frames.get(second - 1)?.visit,
    frame.visit,
  )
}

spec fn has_real_failures(played: Replay, node: Node, visit: Visit) -> Bool {
  frame = played.frames.get(visit.second) else return false
  match node.step {
    :check(condition) => if visit.outcome == :failed { not frame.world.meets(condition) }
    :act(action) => if visit.outcome == :failed {
      frame.world.outlook(action, 0) == :failed or any run in played.record.runs {
        run.choice.id == node.id
          and run.until == visit.second
          and run.ending == :failed
          and frame.world.outlook(action, run.until - run.from) == :failed
      }
    }
    :branch(_) => every i in 0..min(node.children.size, visit.children.size) {
      has_real_failures(played, node.children[i], visit.children[i])
    }
  }
}

proof fn fair_try_fails_for_real(
  played: Replay,
  second: Int,
  node: Node,
  last: Visit?,
  visit: Visit,
) {
  require 0 <= second < played.frames.size

  frame = played.frames[second]

  require is_fair_try(node, last, frame.now(second), visit)
  require if last is some(earlier) {
    second > 0
      and follows_rules(node, earlier)
      and has_real_failures(played, node, earlier)
      and runs_only(node, earlier, played.frames[second - 1].choice)
  }

  claim has_real_failures(played, node, visit)

  if node.step is :branch(_) {
    earlier = resumed_children(last)
    prove every i in 0..visit.children.size {
      has_real_failures(played, node.children[i], visit.children[i])
    } by {
      if is_fair_try(node.children[i], earlier.get(i), frame.now(second), visit.children[i]) {
        fair_try_fails_for_real(played, second, node.children[i], earlier.get(i), visit.children[i])
      }
    }
  }
}

// Saying what's expected, or sweeping, can't make the robot act differently.
pub proof fn watching_changes_nothing(root: Node, situation: Situation) {
  unwatched = Situation { ..situation, expectations: [], sweep: none }
  claim identical(replay(root, situation), replay(root, unwatched))
}
