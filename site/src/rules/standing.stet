// Where each line of the outline stands at one second of a replay.
import ./decide { Now, Visit, has_tries_left, moves_on, try_node }
import ./outline { Node }
import ./replay { Replay }
import ./robot { Outcome }

// A line that has ended says when, since a branch may be remembering it from an earlier second.
pub type Standing =
  | untried
  | in_control
  | interrupted
  | succeeded(second: Int)
  | failed(second: Int)

pub fn standing(played: Replay, second: Int, id: Int) -> Standing {
  if played.frames[second].visit.find(id) is some(visit) {
    return match visit.outcome {
      :running => :in_control
      :succeeded => :succeeded(visit.second)
      :failed => :failed(visit.second)
    }
  }

  // A line stays marked until its motor has come to rest.
  stopping = played.record.runs.filter(run => run.until < second < run.stopped_at())
  if interrupted_lines(played, second).has(id)
      or stopping.any(run => interrupted_lines(played, run.until).has(id)) {
    return :interrupted
  }

  // An action can end in the very second that an earlier goal takes over, and so go unvisited.
  match played.record.runs.first_where(run => run.choice.id == id and run.until == second)?.ending {
    some(:succeeded) => :succeeded(second)
    some(:failed) => :failed(second)
    else => :untried
  }
}

// Returns the lines that lose control at this second with more to do, from the highest downward.
// No action need have been working, since one may have been waiting, or have only just ended.
pub fn interrupted_lines(played: Replay, second: Int) -> List<Int> {
  before = played.frames.get(second - 1) else return []
  frame = played.frames[second]
  unfinished = if frame.ended is some(outcome) {
    unfinished_after(played.root, before.visit, outcome)
  } else {
    before.visit.control()
  }

  unfinished.filter(id => frame.visit.find(id) is none)
}

// Returns the branches, from `node` downward, that have more to do once their action has ended.
fn unfinished_after(node: Node, visit: Visit, ended: Outcome) -> List<Int> {
  :branch(branch) = node.step else return []
  at = visit.children.size - 1
  below = unfinished_after(node.children[at], visit.children[at], ended)
  has_next_line = ended == moves_on(branch.flow) and at + 1 < node.children.size
  has_next_try = ended == :failed and has_tries_left(branch, visit)
  if has_next_line or has_next_try or not below.is_empty() { [node.id] + below } else { [] }
}

// Returns the walk that would follow if the working action were to end in this same world.
pub fn walk_after(played: Replay, second: Int, ended: Outcome) -> Visit {
  frame = played.frames[second]
  supposed = Now { second: second + 1, world: frame.world, ended }
  try_node(played.root, frame.visit, supposed)
}
