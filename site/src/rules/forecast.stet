// Says what the robot would try next, by running the outline ahead from one second of a replay.
import ./decide { Now, Visit, due_at, try_node }
import ./outline { Node, Outline }
import ./replay { Frame, Replay }
import ./robot { Outcome }
import ./times { clock }

pub fn what_comes_next(outline: Outline, played: Replay, second: Int) -> Text {
  frame = played.frames[second]
  deadline = deadlines(played.root, frame.visit).min_by(it => it.1)
  choice = frame.choice else return why_idle(outline, frame, deadline)
  if not frame.is_working { return "Waits for the {choice.action.motor().name} to stop." }

  end = supposed_end(played, second)
  if deadline is some((id, due)) and due < end {
    sequel = describe_walk(outline, walk_after(played, second, due, none), choice.id)
    return "When “{outline.label(id)}” reaches its limit at {clock(due)}, {sequel}."
  }

  can_fail = choice.action is not :chore(:hold_still | :sound_horn | :call_for_help, _)
  opening = if can_fail { "If this fails" } else { "When this is done" }
  walk = walk_after(played, second, end, if can_fail { :failed } else { :succeeded })
  "{opening}, {describe_walk(outline, walk, choice.id)}."
}

// What follows the working action can depend on when it ends, since a branch may be due by then. A
// pick-up slips only at its end, and any other failure could come in the very next second.
fn supposed_end(played: Replay, second: Int) -> Int {
  run = played.record.runs.last_where(it => it.from <= second) else panic("an action is working")
  match run.choice.action {
    :chore(:pick_up | :hold_still | :sound_horn | :call_for_help, seconds) => run.from + seconds
    else => second + 1
  }
}

// Returns the walk that would follow at a later second, if the world stayed as it is and the
// working action went on until then. `ended` is how that would end, if it did.
fn walk_after(played: Replay, second: Int, later: Int, ended: Outcome?) -> Visit {
  frame = played.frames[second]
  try_node(played.root, frame.visit, Now { second: later, world: frame.world, ended })
}

// Returns the id of each branch that holds control against a limit, with the second that it's due.
fn deadlines(node: Node, visit: Visit) -> List<(Int, Int)> {
  :branch(branch) = node.step else return []
  if visit.outcome != :running { return [] }
  at = visit.children.size - 1
  below = deadlines(node.children[at], visit.children[at])
  if due_at(branch, visit) is some(due) { [(node.id, due)] + below } else { below }
}

// `current` is the line whose action the walk would follow.
fn describe_walk(outline: Outline, walk: Visit, current: Int) -> Text {
  if walk.children.last() is some(goal) and goal.outcome == :succeeded {
    return "“{outline.label(goal.id)}” succeeds, and the robot rests for a second"
  }

  next = walk.control().last() else return "it has no other action to try"
  again = if outline.path_to(current).has(next) { " again" } else { "" }
  "it tries “{outline.label(next)}”{again}"
}

fn why_idle(outline: Outline, frame: Frame, deadline: (Int, Int)?) -> Text {
  if frame.visit.control().last() is some(id) and frame.visit.find(id) is some(retry) {
    if deadline is some((timed, due)) and due == frame.visit.second + 1 {
      return "Try {retry.attempt} has failed, and “{outline.label(timed)}” reaches its limit in a second."
    }

    return "Try {retry.attempt} has failed. The next one starts in a second."
  }

  goal = frame.visit.children.last() else return "The outline has no goals."
  if goal.outcome == :failed { return "Every goal has failed." }
  "“{outline.label(goal.id)}” has succeeded, so no later goal is tried in this second."
}
