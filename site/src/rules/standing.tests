import random
import ./decide { Now, Visit, try_node }
import ./drawn { Edit, Script, drawn_outline, drawn_situation, sample_after }
import ./narration { narrate }
import ./notation { chore, sequence, when, within }
import ./outline { Outline }
import ./replay { replay }
import ./situation { Event, Situation }
import ./steps { Branch }

test "a line shows as interrupted until its motor has stopped" {
  outline =
    Outline([sequence("", [when(:person_nearby), chore(:sound_horn, 9)]), chore(:pick_up, 9)])
  situation = Situation {
    start: :shelf,
    events: [Event { trouble: :person_nearby, from: 1, until: 9 }],
  }

  played = replay(outline.root(), situation)
  expect List.filled_by(4, second => standing(played, second, 4))
    == [Standing.in_control, Standing.interrupted, Standing.interrupted, Standing.untried]
}

test "a branch shows as out of time, and its action as cut short, until the motor has stopped" {
  grip = within(2, sequence("", [chore(:pick_up, 9)]))
  outline = Outline([sequence("", [when(:order_waiting), grip]), chore(:sound_horn, 9)])
  events: List<Event> = [Event { trouble: :no_orders, from: 1, until: 9 }]
  played = replay(outline.root(), Situation { start: :shelf, events })
  expect List.filled_by(5, second => (standing(played, second, 3), standing(played, second, 4)))
    == [
      (Standing.in_control, Standing.in_control),
      (Standing.in_control, Standing.in_control),
      (Standing.out_of_time(2), Standing.cut_short),
      (Standing.out_of_time(2), Standing.cut_short),
      (Standing.untried, Standing.untried),
    ]
}

test "the lines in control lead to the chosen action, and every second has a story" (
  edits: List<Edit>,
  script: Script,
) {
  outline = sample_after(edits)
  played = replay(outline.root(), script.situation())
  for second, frame in played.frames {
    expect not narrate(outline, played, second).is_empty()
    choice = frame.choice else continue
    in_control = outline.lines.filter(line => standing(played, second, line.id) == :in_control)
    expect in_control.map(line => line.id).sorted() == outline.path_to(choice.id).sorted()
    expect choice.goal == outline.path_to(choice.id)[0]
  }
}

fn node_of(node: Node, id: Int) -> Node? {
  if node.id == id {
    node
  } else {
    node.children.filter_map(child => node_of(child, id)).first()
  }
}

fn left_alone(node: Node) -> Node {
  :branch(branch) = node.step else return node
  children = node.children.map(child => left_alone(child))
  Node { ..node, step: :branch(Branch { ..branch, rechecks: false, limit: none }), children }
}

// Returns how a line that held control a second ago would have gone on, had it been left alone.
pub fn carried_on(played: Replay, second: Int, id: Int) -> Visit {
  (before, frame) = (played.frames[second - 1], played.frames[second])
  node = node_of(played.root, id) else panic("a line that held control is in the tree")
  now = Now { second, world: frame.world, ended: frame.ended }
  try_node(left_alone(node), before.visit.find(id), now)
}

// A branch that ran out of time earlier is over, whatever was running in it then.
pub fn has_more_to_do(visit: Visit, second: Int) -> Bool {
  if visit.is_out_of_time { return false }
  visit.outcome == :running
    or visit.since == second
    or visit.children.any(child => has_more_to_do(child, second))
}

test "at any second, just the lines that lose control with more to do are marked and named" (
  seed: u32,
) {
  var rng = random.new(seed)
  outline = drawn_outline(edit rng)
  played = replay(outline.root(), drawn_situation(edit rng))
  for second in 1..played.frames.size {
    (before, frame) = (played.frames[second - 1], played.frames[second])
    dropped = before.visit.control().filter(id => frame.visit.find(id) is none)
    unfinished = dropped.filter(id => has_more_to_do(carried_on(played, second, id), second))
    expired =
      before.visit.control().filter(id => standing(played, second, id) == :out_of_time(second))
    expect expired.reversed() == frame.out_of_time()

    cut_short = unfinished.filter(id => outline.path_to(id).any(above => expired.has(above)))
    interrupted = unfinished.filter(id => not cut_short.has(id))
    expect dropped.filter(id => standing(played, second, id) == :interrupted) == interrupted
    expect dropped.filter(id => standing(played, second, id) == :cut_short) == cut_short

    story = narrate(outline, played, second)[0]
    expect story.ends_with("is out of time.") == not expired.is_empty()
    expect story.starts_with("Interrupts") == not interrupted.is_empty()
    if interrupted.last() is some(id) {
      expect story.starts_with("Interrupts “{outline.label(id)}”")
    }

    has_lost = before.is_working and frame.ended is none and frame.choice != before.choice
    if has_lost and expired.is_empty() { expect interrupted.last() == before.choice?.id }
    if has_lost and not expired.is_empty() {
      expect before.choice.map(it => standing(played, second, it.id)) == some(:cut_short)
    }
  }
}
