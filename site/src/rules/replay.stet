// Runs an outline through a situation, a second at a time.
import ./choosing { choice_can_work, has_right_of_way, running_action, runs_only }
import ./decide { Now, Visit, follows_rules, is_fair_try, try_node }
import ./outline { Node }
import ./record { Choice, Record }
import ./robot { Outcome, Robot, World }
import ./situation { Situation }

// One second: the world as it began, the walk through the outline, and the action that was chosen.
// That `is_working` unless it had to wait for its motor. `ended` is how the action that worked in
// the second before has ended by itself, if it has.
pub data Frame { world: World, ended: Outcome?, visit: Visit, choice: Choice?, is_working: Bool }

pub type Replay {
  pub readonly root: Node,
  pub readonly frames: List<Frame>,
  pub readonly record: Record,
}
  claim every frame in @frames { follows_rules(@root, frame.visit) }
  claim every second in 0..@frames.size { walks_fairly(@root, @frames, second) }
  claim every frame in @frames { chooses_rightly(@root, frame) }

// The walk goes on from the one before, in this second's world.
spec fn walks_fairly(root: Node, frames: [Frame], second: Int) -> Bool {
  require 0 <= second < frames.size

  frame = frames[second]
  now = Now { second, world: frame.world, ended: frame.ended }
  is_fair_try(root, frames.get(second - 1)?.visit, now, frame.visit)
}

// An action is chosen just when it's running, and then it can work in this second's world.
spec fn chooses_rightly(root: Node, frame: Frame) -> Bool {
  runs_only(root, frame.visit, frame.choice)
    and if frame.choice is some(choice) {
      has_right_of_way(root, frame.visit, choice)
        and choice.goal == (frame.visit.children.last()?.id else root.id)
        and frame.world.outlook(choice.action, 0) == :running
    }
}

// It uses no clock, chance or storage, so the same arguments always give the same replay.
pub fn replay(root: Node, situation: Situation) -> Replay uses nothing {
  claim identical(result.root, root) and result.frames.size == situation.seconds

  var robot = Robot(situation), record = Record(), frames = List<Frame>()
  for second in 0..situation.seconds {
    invariant every run in record.runs { run.until <= second }
    invariant frames.size == second
    invariant every earlier in 0..second { walks_fairly(root, frames, earlier) }

    var world = World { robot, troubles: situation.troubles_at(second) }
    ended = settle(edit record, edit world)
    now = Now { second, world, ended }
    visit = try_node(root, frames.last()?.visit, now)
    choice = running_action(root, visit, visit.children.last()?.id else root.id)
    proof choice_can_work(root, frames.last()?.visit, now, visit, choice)
    record.follow(choice, second)

    working = record.current()?.choice.action
    robot = world.robot_after(working)
    frames.push(Frame { world, ended, visit, choice, is_working: working is not none })
  }

  Replay { root, frames, record }
}

// Ends the running action if it's done or can't go on, and says how. This comes before the outline
// decides, so that an action which has done its work never counts as interrupted.
fn settle(edit record: Record, edit world: World) -> Outcome? {
  run = try record.current()
  outcome = world.outlook(run.choice.action, run.until - run.from)
  if outcome == :running { return none }

  record.end_current(if outcome == :succeeded { :succeeded } else { :failed })
  if outcome == :succeeded { world.robot.complete(run.choice.action) }
  outcome
}

// The goal that holds control. Between a retry's tries there is one, though no action is chosen.
pub fn Frame.goal(self) -> Int? { @visit.control().first() }

pub fn Frame.is_driving(self) -> Bool { @is_working and @choice?.action is some(:drive(_, _)) }
