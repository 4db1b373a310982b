import random
import ./drawn { drawn_outline, drawn_situation }
import ./model { Edit, Script, sample_after }
import ./notation { chore, drive, fallback, sequence, when }
import ./replay { replay }
import ./situation { Event, Situation }
import ./standing { carried_on, has_more_to_do }
import ./trial { Trial, never_reached }

// Two goals take turns, and switch at the given seconds.
fn alternating(switches: [Int]) -> List<Stretch> {
  List.filled_by(switches.size + 1, i => {
    from = if i == 0 { 0 } else { switches[i - 1] }
    Stretch { goal: 1 + i % 2, from, until: from + 1 }
  })
}

test "four switches in fifteen seconds are rapid, but not three, or four in sixteen" {
  expect flurries(alternating([5, 6, 7, 20]))
    == [Flurry { from: 5, to: 20, switches: 4, goals: [1, 2] }]
  expect flurries(alternating([5, 6, 7])).is_empty()
  expect flurries(alternating([5, 6, 7, 21])).is_empty()
  expect flurries([]).is_empty()
}

test "a long spell is one flurry, and a calm parts two" {
  found = flurries(alternating([1, 5, 9, 13, 17, 21, 60, 61, 62, 63]))
  expect found.map(it => (it.from, it.to, it.switches)) == [(1, 21, 6), (60, 63, 4)]
}

test "a goal that rests and comes back hasn't switched" {
  expect flurries(List.filled_by(9, i => Stretch { goal: 1, from: 2 * i, until: 2 * i + 1 }))
    .is_empty()
}

test "a switch is in a flurry just when it's one of four within fifteen seconds" (gaps: List<u8>) {
  var seconds = List<Int>()
  for gap in gaps { seconds.push((seconds.last() else 0) + 1 + Int(gap) % 11) }
  found = flurries(alternating(seconds))
  for second in seconds {
    is_rapid = seconds.any(
      start => start <= second <= start + 15 and seconds.count(it => start <= it <= start + 15) >= 4
    )
    expect found.count(it => it.from <= second <= it.to) == if is_rapid { 1 } else { 0 }
  }
}

test "the stretches cover just the seconds at which their goals hold control" (
  edits: List<Edit>,
  script: Script,
) {
  frames = replay(sample_after(edits).root(), script.situation()).frames
  held = stretches(frames)
  for second, frame in frames {
    goals = held.filter(it => it.from <= second < it.until).map(it => it.goal)
    expect goals.size <= 1 and goals.first() == frame.goal()
  }
}

test "a robot that ignores people and its battery has close calls and runs flat" {
  situation = Situation {
    battery: 6,
    events: [Event { trouble: :person_nearby, from: 4, until: 30 }],
  }

  played = replay(Outline([drive(:shelf)]).root(), situation)
  expect tally(played.frames)
    == Tally { delivered: 0, lowest_battery: 0, flat_at: 6, close_calls: 2 }
}

test "an action that's tried and fails was reached, and each other has its reason" {
  outline = Outline([
    chore(:put_down, 1),
    sequence("Unload", [when(:carrying), fallback("Inner", [drive(:dock)])]),
    fallback("Idle", [chore(:hold_still, 1), chore(:sound_horn, 1)]),
    sequence("Help", [chore(:call_for_help, 1)]),
  ])
  found = never_reached(outline, [Trial(outline, Situation {})])
  expect found.map(it => "{it.id}: {it.reason}") == [
    "5: In “Unload”, the lines before it never all succeed.",
    "8: In “Idle”, the lines before it never all fail.",
    "10: The goals above “Help” never all fail.",
  ]
}

test "an interruption is blamed just when the branch would otherwise have got that far" (
  seed: u32,
) {
  var rng = random.new(seed)
  outline = drawn_outline(edit rng)
  trial = Trial(outline, drawn_situation(edit rng))
  frames = trial.played.frames
  var missed = Set<Int>()
  for second in 1..frames.size {
    for id in frames[second - 1].visit.control() {
      if frames[second].visit.find(id) is not none or frames[second].ended is none { continue }
      place = frames[second - 1].visit.find(id)?.children.size else 0
      goes_on = carried_on(trial.played, second, id).children
      next = goes_on.get(place) else continue
      if not has_more_to_do(goes_on[place - 1], second) { missed.add(next.id) }
    }
  }

  for found in never_reached(outline, [trial]) {
    first_untried = outline.path_to(found.id).first_where(id => not trial.reached.has(id))
    expect found.reason.contains("is interrupted") == missed.has(first_untried else root_id)
  }
}
