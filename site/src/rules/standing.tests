import random
import ./drawn { drawn_outline, drawn_situation }
import ./model { Edit, Script, sample_after }
import ./notation { chore, sequence, when }
import ./replay { replay }
import ./situation { Event, Situation }
import ./wording { narrate }

test "a line shows as interrupted until its motor has stopped" {
  outline =
    Outline([sequence("", [when(:person_nearby), chore(:sound_horn, 9)]), chore(:pick_up, 9)])
  situation = Situation {
    start: :shelf,
    events: [Event { trouble: :person_nearby, from: 1, until: 9 }],
  }

  played = replay(outline.root(), situation)
  expect List.filled_by(4, second => standing(outline, played, second, 4))
    == [Standing.in_control, Standing.interrupted, Standing.interrupted, Standing.untried]
}

test "the lines in control lead to the chosen action, and every second has a story" (
  edits: List<Edit>,
  script: Script,
) {
  outline = sample_after(edits)
  played = replay(outline.root(), script.situation())
  for second, frame in played.frames {
    expect not narrate(outline, played, second).is_empty()
    choice = frame.choice else continue
    in_control =
      outline.lines.filter(line => standing(outline, played, second, line.id) == :in_control)
    expect in_control.map(line => line.id).sorted() == outline.path_to(choice.id).sorted()
    expect choice.goal == outline.path_to(choice.id)[0]
  }
}

test "at any second, an action that has just lost control is marked and named" (seed: u32) {
  var rng = random.new(seed)
  outline = drawn_outline(edit rng)
  played = replay(outline.root(), drawn_situation(edit rng))
  for second in 1..played.frames.size {
    (before, frame) = (played.frames[second - 1], played.frames[second])
    has_lost = before.is_working and frame.ended is none and frame.choice != before.choice
    expect narrate(outline, played, second)[0].starts_with("Interrupts") == has_lost
    if has_lost and before.choice is some(choice) and frame.visit.find(choice.id) is none {
      expect standing(outline, played, second, choice.id) == :interrupted
    }
  }
}
