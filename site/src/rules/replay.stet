// Runs an outline through a situation, a second at a time.
import ./account {
  account_stays_true, carries_over, is_history, is_settled, is_true_account, moves_as_recorded,
  takes_down, work_in,
}
import ./choosing { choice_can_work, has_right_of_way, running_action, runs_only }
import ./decide { Now, Visit, follows_rules, is_fair_try, try_node }
import ./outline { Node }
import ./record { Choice, Record }
import ./robot { Outcome, Robot, World }
import ./situation { Situation }

// One second: the world as it began, the walk through the outline, and the action that was chosen.
// That `is_working` unless it had to wait for its motor. `ended` is how the action that worked in
// the second before has ended by itself, if it has.
pub data Frame { world: World, ended: Outcome?, visit: Visit, choice: Choice?, is_working: Bool }

// What the frame's walk has to go by, if the frame is at this second. The second isn't read from
// the walk, since the claims are there to say that the walk has it right.
pub spec fn Frame.now(self, second: Int) -> Now { Now { second, world: @world, ended: @ended } }

pub type Replay {
  pub readonly root: Node,
  pub readonly frames: List<Frame>,
  pub readonly record: Record,
}
  claim every frame in @frames { follows_rules(@root, frame.visit) }
  claim every second in 0..@frames.size { walks_fairly(@root, @frames, second) }
  claim every frame in @frames { chooses_rightly(@root, frame) }
  claim is_true_account(@record.runs, @frames)
  claim is_history(@record.runs, @frames)
  claim every second in 1..@frames.size { moves_as_recorded(@frames[second - 1], @frames[second]) }

// The walk goes on from the one before, in this second's world.
spec fn walks_fairly(root: Node, frames: [Frame], second: Int) -> Bool {
  require 0 <= second < frames.size

  frame = frames[second]
  is_fair_try(root, frames.get(second - 1)?.visit, frame.now(second), frame.visit)
}

// An action is chosen just when it's running, and then it can work in this second's world.
spec fn chooses_rightly(root: Node, frame: Frame) -> Bool {
  runs_only(root, frame.visit, frame.choice)
    and if frame.choice is some(choice) {
      has_right_of_way(root, frame.visit, choice)
        and choice.goal == (frame.visit.children.last()?.id else root.id)
        and frame.world.outlook(choice.action, 0) == :running
    }
}

// It uses no clock, chance or storage, so the same arguments always give the same replay.
pub fn replay(root: Node, situation: Situation) -> Replay uses nothing {
  claim identical(result.root, root) and result.frames.size == situation.seconds
  claim result.frames[0].world.robot
    == Robot { tile: situation.start.tile(), battery: situation.battery }
  claim every second, frame in result.frames {
    frame.world.troubles == situation.troubles_at(second)
  }

  var robot = Robot(situation), record = Record(), frames = List<Frame>()
  for second in 0..situation.seconds {
    invariant frames.size == second and is_true_account(record.runs, frames)
    invariant is_history(record.runs, frames)
    invariant every at in 0..second { walks_fairly(root, frames, at) }
    invariant (frames.first()?.world.robot else robot) == Robot(situation)
    invariant if frames.last() is some(last) {
      robot == last.world.robot_after(work_in(last))
        and record.current()?.choice.action == work_in(last)
    }

    spec earlier_runs = record.runs
    world = World { robot, troubles: situation.troubles_at(second) }
    frame = play_second(root, frames.last()?.visit, world, second, edit record)
    proof account_stays_true(earlier_runs, record.runs, frames, frame)
    robot = frame.world.robot_after(record.current()?.choice.action)
    frames.push(frame)
  }

  Replay { root, frames, record }
}

// `last` is the walk of the second before, and `unsettled` is the world before any action has
// ended.
fn play_second(
  root: Node,
  last: read Visit?,
  take unsettled: World,
  second: Int,
  edit record: Record,
) -> Frame {
  proved require if last is some(earlier) { follows_rules(root, earlier) }
  proved require every run in record.runs { run.from < run.until <= second }
  proved require every run in record.runs {
    if run.ending == :unfinished { run.until == second }
  }

  claim follows_rules(root, result.visit) and chooses_rightly(root, result)
  claim is_fair_try(root, last, result.now(second), result.visit)
  claim takes_down(result, second, old record.runs, record.runs)
  claim record.current()?.choice.action == work_in(result)
  claim is_settled(unsettled.robot, (old record).current()?.choice.action, result)
  claim result.world.troubles == unsettled.troubles

  var world = unsettled
  ended = settle(edit record, edit world)
  now = Now { second, world, ended }
  visit = try_node(root, last, now)
  choice = running_action(root, visit, visit.children.last()?.id else root.id)
  proof choice_can_work(root, last, now, visit, choice)

  // Only a branch that held control a second ago can be due, so the action is inside it.
  if record.current() is some(run)
      and choice != run.choice
      and not visit.out_of_time_at(visit.second).is_empty() {
    record.end_current(:out_of_time)
  }

  record.follow(choice, second)
  frame = Frame { world, ended, visit, choice, is_working: record.current() is not none }
  prove every i, was in old record.runs { carries_over(was, record.runs[i], frame, second) }
  frame
}

// Ends the running action if it's done or can't go on, and says how. This comes before the outline
// decides, so that an action which has done its work never counts as interrupted.
fn settle(edit record: Record, edit world: World) -> Outcome? {
  claim if old record.current() is some(run) {
    (result else :running) == world.outlook(run.choice.action, run.until - run.from)
  }

  run = try record.current()
  outcome = world.outlook(run.choice.action, run.until - run.from)
  if outcome == :running { return none }

  record.end_current(if outcome == :succeeded { :succeeded } else { :failed })
  if outcome == :succeeded { world.robot.complete(run.choice.action) }
  outcome
}

// The goal that holds control. Between a retry's tries there is one, though no action is chosen.
pub fn Frame.goal(self) -> Int? {
  spec goal = @visit.children.last()
  claim result == if goal?.outcome == some(:running) { goal?.id } else { none }
  claim result == @visit.control().first()

  final = try @visit.children.last()
  if final.outcome == :running { final.id } else { none }
}

pub fn Frame.out_of_time(self) -> List<Int> { @visit.out_of_time_at(@visit.second) }

pub fn Frame.is_driving(self) -> Bool { @is_working and @choice?.action is some(:drive(_, _)) }

pub fn Frame.is_close_call(self) -> Bool { @is_driving() and @world.troubles.has(:person_nearby) }
