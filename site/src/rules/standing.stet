// Where each line of the outline stands at one second of a replay.
import ./decide { Visit, has_tries_left, moves_on }
import ./outline { Node }
import ./replay { Replay }
import ./robot { Outcome }

// A line that has ended says when, since a branch may be remembering it from an earlier second. A
// line is `cut_short` if it had more to do, in a branch that ran out of time.
pub type Standing =
  | untried
  | in_control
  | interrupted
  | cut_short
  | succeeded(second: Int)
  | failed(second: Int)
  | out_of_time(second: Int)

pub fn standing(played: Replay, second: Int, id: Int) -> Standing {
  frame = played.frames[second]
  if frame.visit.find(id) is some(visit) {
    return match visit.outcome {
      :running if frame.visit.control().has(id) => :in_control
      :running => :cut_short
      :succeeded => :succeeded(visit.second)
      :failed if visit.is_out_of_time => :out_of_time(visit.second)
      :failed => :failed(visit.second)
    }
  }

  if dropped_lines(played, second).has(id) {
    return if frame.out_of_time().is_empty() { :interrupted } else { :cut_short }
  }

  // A line stays marked until its motor has come to rest.
  for run in played.record.runs.filter(run => run.until < second < run.stopped_at()) {
    mark = standing(played, run.until, id)
    if mark is :interrupted | :cut_short | :out_of_time(_) { return mark }
  }

  // An action can end in the very second that an earlier goal takes over, and so go unvisited.
  match played.record.runs.first_where(run => run.choice.id == id and run.until == second)?.ending {
    some(:succeeded) => :succeeded(second)
    some(:failed) => :failed(second)
    else => :untried
  }
}

// If a branch is out of time, any lines that are dropped are inside it, and it cuts them short.
pub fn interrupted_lines(played: Replay, second: Int) -> List<Int> {
  if played.frames[second].out_of_time().is_empty() { dropped_lines(played, second) } else { [] }
}

// Returns the lines that held control and had more to do, but aren't tried at this second, from the
// highest downward. No action need have been working, since one may have been waiting, or have only
// just ended.
pub fn dropped_lines(played: Replay, second: Int) -> List<Int> {
  before = played.frames.get(second - 1) else return []
  frame = played.frames[second]
  unfinished = if frame.ended is some(outcome) {
    unfinished_after(played.root, before.visit, outcome)
  } else {
    before.visit.control()
  }

  unfinished.filter(id => frame.visit.find(id) is none)
}

// Returns the branches, from `node` downward, that have more to do once their action has ended.
fn unfinished_after(node: Node, visit: Visit, ended: Outcome) -> List<Int> {
  :branch(branch) = node.step else return []
  at = visit.children.size - 1
  below = unfinished_after(node.children[at], visit.children[at], ended)
  has_next_line = ended == moves_on(branch.flow) and at + 1 < node.children.size
  has_next_try = ended == :failed and has_tries_left(branch, visit)
  if has_next_line or has_next_try or not below.is_empty() { [node.id] + below } else { [] }
}
