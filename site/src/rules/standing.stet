// Where each line of the outline stands at one second of a replay.
import ./decide { Now, try_node }
import ./outline { Outline }
import ./record { Run }
import ./replay { Replay }
import ./robot { Outcome }

// A line that has ended says when, since a branch may be remembering it from an earlier second.
pub type Standing =
  | untried
  | in_control
  | interrupted
  | succeeded(second: Int)
  | failed(second: Int)

pub fn standing(outline: Outline, played: Replay, second: Int, id: Int) -> Standing {
  if played.frames[second].visit.find(id) is some(visit) {
    return match visit.outcome {
      :running => :in_control
      :succeeded => :succeeded(visit.second)
      :failed => :failed(visit.second)
    }
  }

  if interruptions(played, second).any(run => outline.path_to(run.choice.id).has(id)) {
    return :interrupted
  }

  // An action can end in the very second that an earlier goal takes over, and so go unvisited.
  match played.record.runs.first_where(run => run.choice.id == id and run.until == second)?.ending {
    some(:succeeded) => :succeeded(second)
    some(:failed) => :failed(second)
    else => :untried
  }
}

// Returns the runs that were interrupted at this second, or are still coming to rest.
pub fn interruptions(played: Replay, second: Int) -> List<Run> {
  played.record.runs.filter(run => {
    run.ending == :interrupted and (run.until == second or run.until < second < run.stopped_at())
  })
}

// Returns the line that would take control if the working action were to end in this same world.
pub fn next_after(played: Replay, second: Int, ended: Outcome) -> Int? {
  frame = played.frames[second]
  supposed = Now { second: second + 1, world: frame.world, ended }
  try_node(played.root, frame.visit, supposed).control().last()
}
