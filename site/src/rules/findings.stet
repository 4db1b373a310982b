// What's worth telling an engineer about a replay.
import ./choosing { has_right_of_way }
import ./decide { Visit, follows_rules, moves_on }
import ./outline { Node, Outline, root_id }
import ./record { Choice }
import ./replay { Frame, Replay }
import ./standing { dropped_lines }

// Switching is rapid when there are this many switches within this many seconds.
pub const rapid_switches = 4
pub const rapid_seconds = 15

// A goal held control from the second `from` up to, but not including, the second `until`.
pub data Stretch { goal: Int, from: Int, until: Int }

// A spell of rapid switching, from its first switch to its last.
pub data Flurry { from: Int, to: Int, switches: Int, goals: List<Int> }

// A spell of rapid switching between the actions of one goal.
pub data InnerFlurry { goal: Int, from: Int, to: Int, switches: Int }

// A close call is a second of driving with a person nearby.
pub data Tally { delivered: Int, lowest_battery: Int, flat_at: Int?, close_calls: Int }

// `reason` says what keeps the action from its turn.
pub data Unreached { key id: Int, reason: Text }

pub fn stretches(frames: [Frame]) -> List<Stretch> {
  claim covers_goals(result, frames)

  var found = List<Stretch>()
  for second, frame in frames {
    goal = frame.goal() else continue
    if found.last() is some(last) and last.goal == goal and last.until == second {
      found[found.size - 1].until += 1
    } else {
      found.push(Stretch { goal, from: second, until: second + 1 })
    }
  }

  found
}

// The stretches are in order, and cover just the seconds in which their goals hold control.
pub spec fn covers_goals(held: [Stretch], frames: [Frame]) -> Bool {
  (every it in held {
    0 <= it.from < it.until <= frames.size
      and every second in it.from..it.until { frames[second].goal() == it.goal }
  })
    and (every i in 1..held.size { held[i - 1].until <= held[i].from })
    and every second, frame in frames {
      if frame.goal() is not none {
        any it in held { it.from <= second < it.until }
      }
    }
}

// A goal that comes back after a rest, with no other in between, isn't a switch.
pub fn flurries(held: [Stretch]) -> List<Flurry> {
  var turns = List<Stretch>()
  for stretch in held {
    if turns.last()?.goal != stretch.goal { turns.push(stretch) }
  }

  // Every turn but the first begins with a switch.
  if turns.is_empty() { return [] }
  rapid_spells(turns[1..].map(turn => turn.from))
    .map(((first, last)) => flurry(turns[first..last + 2]))
}

// `switches` has the second of each, in order. Returns the positions of each spell's first and
// last. Windows that share a switch are one spell.
fn rapid_spells(switches: [Int]) -> List<(Int, Int)> {
  var spells = List<(Int, Int)>()
  for last in rapid_switches - 1..switches.size {
    first = last - rapid_switches + 1
    if switches[last] - switches[first] > rapid_seconds { continue }
    if spells.last() is some((start, end)) and first <= end {
      spells[spells.size - 1] = (start, last)
    } else {
      spells.push((first, last))
    }
  }

  spells
}

fn flurry(turns: [Stretch]) -> Flurry {
  var goals = List<Int>()
  for turn in turns {
    if not goals.has(turn.goal) { goals.push(turn.goal) }
  }

  Flurry { from: turns[1].from, to: turns[turns.size - 1].from, switches: turns.size - 1, goals }
}

// A switch inside a goal is an action that's interrupted while its goal still holds control.
pub fn inner_flurries(played: Replay) -> List<InnerFlurry> {
  var by_goal = Map<Int, List<Int>>()
  for run in played.record.runs {
    if run.ending == :interrupted and played.frames[run.until].goal() == run.choice.goal {
      by_goal.get_or_insert(run.choice.goal, []).push(run.until)
    }
  }

  var found = List<InnerFlurry>()
  for goal, switches in by_goal {
    for (first, last) in rapid_spells(switches) {
      found.push(InnerFlurry {
        goal,
        from: switches[first],
        to: switches[last],
        switches: last - first + 1,
      })
    }
  }

  found.sorted_by(it => it.from)
}

pub fn tally(frames: [Frame]) -> Tally {
  Tally {
    delivered: frames.last()?.world.robot.delivered else 0,
    lowest_battery: frames.map(frame => Int(frame.world.robot.battery)).min() else 0,
    flat_at: frames.find_where(frame => frame.world.robot.battery == 0).map(it => Int(it)),
    close_calls: frames.count(frame => frame.is_close_call()),
  }
}

// Returns the ids of the lines that were tried at any second.
pub fn reached_lines(played: Replay) -> Set<Int> {
  claim every id: Int {
    result.has(id) == any frame in played.frames { has_tried(frame.visit, id) }
  }

  var ids = Set<Int>()
  for frame in played.frames { add_tried(edit ids, frame.visit) }
  ids
}

pub spec fn has_tried(visit: Visit, id: Int) -> Bool {
  visit.id == id or any child in visit.children { has_tried(child, id) }
}

pub proof fn choice_was_tried(node: Node, visit: Visit, choice: Choice) {
  require follows_rules(node, visit)
  claim if has_right_of_way(node, visit, choice) { has_tried(visit, choice.id) }

  prove every i in 0..visit.children.size {
    if has_right_of_way(node.children[i], visit.children[i], choice) {
      has_tried(visit.children[i], choice.id)
    }
  } by {
    choice_was_tried(node.children[i], visit.children[i], choice)
  }
}

fn add_tried(edit ids: Set<Int>, visit: Visit) {
  claim every id: Int { ids.has(id) == ((old ids).has(id) or has_tried(visit, id)) }

  ids.add(visit.id)
  for child in visit.children { add_tried(edit ids, child) }
}

// Returns the lines whose turn came in the very second that their branch was interrupted.
pub fn missed_turns(outline: Outline, played: Replay) -> List<Int> {
  var ids = List<Int>()
  for second, frame in played.frames {
    ended = frame.ended else continue
    id = dropped_lines(played, second).last() else continue
    if outline.line(id)?.step is some(:branch(branch)) and ended == moves_on(branch.flow) {
      visit = played.frames[second - 1].visit.find(id) else panic("it held control a second ago")
      ids.push(outline.children(id)[visit.children.size].id)
    }
  }

  ids
}

pub fn unreached_actions(outline: Outline, reached: Set<Int>, missed: Set<Int>) -> List<Unreached> {
  outline.lines_from(root_id)
    .filter(line => line.step is :act(_) and not reached.has(line.id))
    .map(line => Unreached { id: line.id, reason: obstacle(outline, line.id, reached, missed) })
}

// Goes up to the branch that was tried but never got this far.
fn obstacle(outline: Outline, id: Int, reached: Set<Int>, missed: Set<Int>) -> Text {
  parent = outline.line(outline.line(id)?.parent else root_id)
    else return "The goals above “{outline.label(id)}” never all fail."

  if not reached.has(parent.id) { return obstacle(outline, parent.id, reached, missed) }
  needed = if parent.step is :branch(branch) and branch.flow == :fallback {
    "fail"
  } else {
    "succeed"
  }

  if missed.has(id) {
    "“{parent.step.label()}” is interrupted just as the lines before it have all {needed}ed."
  } else {
    "In “{parent.step.label()}”, the lines before it never all {needed}."
  }
}
