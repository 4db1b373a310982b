// What it means for a replay's record to be a true account of its frames. This is only for claims.
import ./decide { has_run_out }
import ./record { Ending, Run, makes_way }
import ./replay { Frame }
import ./robot { Robot }
import ./steps { Action }

pub spec fn is_true_account(runs: [Run], frames: [Frame]) -> Bool {
  (every run in runs { is_true_run(run, frames) })
    and every second, frame in frames { is_on_record(frame, second, runs) }
}

// The action was chosen, and could go on, in each of its seconds. It ended as the world had it end,
// and if it could have gone on, then it lost control. It's recorded as out of time if a branch was
// in that second, and otherwise as interrupted.
spec fn is_true_run(run: Run, frames: [Frame]) -> Bool {
  0 <= run.from < run.until <= frames.size
    and (every second in run.from..run.until { works_in(run, frames[second], second) })
    and if frames.get(run.until) is some(next) {
      ends_in(run, next)
    } else {
      run.ending == :unfinished
    }
}

spec fn works_in(run: Run, frame: Frame, second: Int) -> Bool {
  frame.is_working
    and frame.choice == run.choice
    and frame.world.outlook(run.choice.action, second - run.from) == :running
}

spec fn ends_in(run: Run, frame: Frame) -> Bool {
  match frame.world.outlook(run.choice.action, run.until - run.from) {
    :succeeded => run.ending == :succeeded and frame.ended == some(:succeeded)
    :failed => run.ending == :failed and frame.ended == some(:failed)
    :running => frame.ended is none
      and frame.choice != run.choice
      and run.ending
        == if has_run_out(frame.visit, frame.visit.second) {
          Ending.out_of_time
        } else {
          Ending.interrupted
        }
  }
}

// Nothing works or ends without a run, and a chosen action waits only for another to stop on its
// own motor.
spec fn is_on_record(frame: Frame, second: Int, runs: [Run]) -> Bool {
  has_work = runs.any(run => run.from <= second < run.until)
  has_ending = runs.any(run => run.until == second and run.ending != :unfinished)
  is_held_up = runs.any(
    run => frame.choice?.action.motor() == run.motor() and run.until <= second < run.stopped_at()
  )

  (if frame.is_working { has_work })
    and (if frame.ended is not none { has_ending })
    and if frame.choice is not none and not frame.is_working { is_held_up }
}

// The robot spends a second on an action only if that was working.
pub spec fn moves_as_recorded(before: Frame, after: Frame) -> Bool {
  is_settled(before.world.robot_after(work_in(before)), work_in(before), after)
}

pub spec fn work_in(frame: Frame) -> Action? {
  if frame.is_working { frame.choice?.action } else { none }
}

// The frame begins with this robot, except that a tote changes hands if its action has succeeded.
pub spec fn is_settled(robot: Robot, work: Action?, frame: Frame) -> Bool {
  (is_carrying, delivered) = match (work, frame.ended) {
    (some(:chore(:pick_up, _)), some(:succeeded)) => (true, robot.delivered)
    (some(:chore(:put_down, _)), some(:succeeded)) => (false, robot.delivered + 1)
    else => (robot.is_carrying, robot.delivered)
  }

  found = frame.world.robot
  found.tile == robot.tile
    and found.battery == robot.battery
    and found.is_carrying == is_carrying
    and found.delivered == delivered
}

// The rest is the proof, which goes a second at a time. This is what one second does to the runs.
pub spec fn takes_down(frame: Frame, second: Int, before: [Run], after: [Run]) -> Bool {
  before.size <= after.size
    and (every i in 0..before.size { carries_over(before[i], after[i], frame, second) })
    and (every i in before.size..after.size {
      after[i].from == second
        and is_at_work(after[i], frame, second)
        and every earlier in 0..i { makes_way(after[earlier], after[i]) }
    })
    and is_on_record(frame, second, after)
}

pub spec fn carries_over(was: Run, run: Run, frame: Frame, second: Int) -> Bool {
  if was.ending != :unfinished { return run == was }
  run.choice == was.choice
    and run.from == was.from
    and (is_at_work(run, frame, second) or (run.until == was.until and ends_in(run, frame)))
}

spec fn is_at_work(run: Run, frame: Frame, second: Int) -> Bool {
  run.until == second + 1 and run.ending == :unfinished and works_in(run, frame, second)
}

pub proof fn account_stays_true(before: [Run], after: [Run], frames: [Frame], next: Frame) {
  require is_true_account(before, frames) and takes_down(next, frames.size, before, after)
  claim is_true_account(after, frames + [next])
}

// The runs are what comes of taking down these frames, one after another.
pub spec fn is_history(runs: [Run], frames: [Frame]) -> Bool {
  frame = frames.last() else return runs.is_empty()
  second = frames.size - 1
  any before: List<Run> {
    is_history(before, frames[..second]) and takes_down(frame, second, before, runs)
  }
}
