import ./floor { Place }
import ./notation { chore, drive, fallback, retry, sequence, when }
import ./outline { Outline }
import ./robot { Robot }
import ./situation { Trouble }

fn at(second: Int, take troubles: List<Trouble> = [], ended: Outcome? = none) -> Now {
  robot = Robot { tile: Place.shelf.tile(), battery: 50 }
  Now { second, world: World { robot, troubles }, ended }
}

// Returns who holds control after each of several seconds.
fn controls(goals: [Node], seconds: [Now]) -> List<List<Int>> {
  root = Outline(goals).root()
  var last: Visit? = none, found = List<List<Int>>()
  for now in seconds {
    visit = try_node(root, last, now)
    found.push(visit.control())
    last = visit
  }

  found
}

test "the first goal that doesn't fail holds control, and later ones aren't tried" {
  outline = Outline([when(:carrying), chore(:hold_still, 2), chore(:sound_horn, 2)])
  visit = try_node(outline.root(), none, at(0))
  expect visit.children.map(it => it.outcome) == [Outcome.failed, Outcome.running]
  expect visit.control() == [2] and visit.find(3) is none
}

test "a sequence moves on in the second that its child ends" {
  goals = [sequence("", [chore(:sound_horn, 1), chore(:hold_still, 1)])]
  seconds = [at(0), at(1, ended: :succeeded), at(2, ended: :succeeded), at(3)]
  expect controls(goals, seconds) == [[1, 2], [1, 3], [], [1, 2]]
}

test "only a sequence that rechecks notices that its condition has stopped holding" {
  rechecks = each(false, true)
  goals = [sequence("", [when(:person_nearby), chore(:hold_still, 9)], rechecks: rechecks)]
  found = controls(goals, [at(0, troubles: [:person_nearby]), at(1)])
  expect found[0] == [1, 3] and found[1].is_empty() == rechecks
}

test "only a fallback that rechecks goes back to an earlier child" {
  rechecks = each(false, true)
  warn = sequence("", [when(:person_nearby), chore(:sound_horn, 9)])
  goals = [fallback("", [warn, drive(:dock)], rechecks: rechecks)]
  found = controls(goals, [at(0), at(1, troubles: [:person_nearby])])
  expect found[0] == [1, 5] and found[1].last() == if rechecks { 4 } else { 5 }
}

test "a retry waits a second between tries, and fails after the last" {
  goals = [retry("", 2, [chore(:pick_up, 1)]), chore(:call_for_help, 5)]
  seconds = [at(0), at(1, ended: :failed), at(2), at(3, ended: :failed)]
  expect controls(goals, seconds) == [[1, 2], [1], [1, 2], [3]]
}

test "an interrupted sequence starts again from its top" {
  warn = sequence("", [when(:person_nearby), chore(:sound_horn, 9)], rechecks: true)
  goals = [warn, sequence("", [chore(:pick_up, 1), drive(:packing)])]
  seconds = [at(0), at(1, ended: :succeeded), at(2, troubles: [:person_nearby]), at(3)]
  expect controls(goals, seconds) == [[4, 5], [4, 6], [1, 3], [4, 5]]
}

test "an empty sequence succeeds, and an empty fallback fails" {
  expect controls([sequence("", []), drive(:dock)], [at(0)])[0].is_empty()
  expect controls([fallback("", []), drive(:dock)], [at(0)]) == [[2]]
}
