import random
import ./drawn { Edit, Script, drawn_outline, drawn_situation, sample_after }
import ./notation { chore, drive, fallback, retry, sequence, when, within }
import ./outline { Node }
import ./replay { replay }
import ./situation { Event, Name, Second, Situation }
import ./standing { carried_on, has_more_to_do }
import ./steps { Sensor }
import ./trial { Trial, never_reached, never_working }

// Two goals take turns, and switch at the given seconds.
fn alternating(switches: [Int]) -> List<Stretch> {
  List.filled_by(switches.size + 1, i => {
    from = if i == 0 { 0 } else { switches[i - 1] }
    Stretch { goal: 1 + i % 2, from, until: from + 1 }
  })
}

test "four switches in fifteen seconds are rapid, but not three, or four in sixteen" {
  expect flurries(alternating([5, 6, 7, 20]))
    == [Flurry { from: 5, to: 20, switches: 4, goals: [1, 2] }]
  expect flurries(alternating([5, 6, 7])).is_empty()
  expect flurries(alternating([5, 6, 7, 21])).is_empty()
  expect flurries([]).is_empty()
}

test "a long spell is one flurry, and a calm parts two" {
  found = flurries(alternating([1, 5, 9, 13, 17, 21, 60, 61, 62, 63]))
  expect found.map(it => (it.from, it.to, it.switches)) == [(1, 21, 6), (60, 63, 4)]
}

test "a goal that rests and comes back hasn't switched" {
  expect flurries(List.filled_by(9, i => Stretch { goal: 1, from: 2 * i, until: 2 * i + 1 }))
    .is_empty()
}

test "a switch is in a flurry just when it's one of four within fifteen seconds" (gaps: List<u8>) {
  var seconds = List<Int>()
  for gap in gaps { seconds.push((seconds.last() else 0) + 1 + Int(gap) % 11) }
  found = flurries(alternating(seconds))
  for second in seconds {
    is_rapid = seconds.any(
      start => start <= second <= start + 15 and seconds.count(it => start <= it <= start + 15) >= 4
    )
    expect found.count(it => it.from <= second <= it.to) == if is_rapid { 1 } else { 0 }
  }
}

// The goal holds still, and calls for help instead while a person is nearby.
fn watchful(take name: Name, guard: Sensor) -> Node {
  call = sequence("", [when(:person_nearby), chore(:call_for_help, 60)], rechecks: true)
  sequence(
    name,
    [when(guard), fallback("", [call, chore(:hold_still, 60)], rechecks: true)],
    rechecks: true,
  )
}

// "Upper", whose id is 1, has control while the main aisle is blocked. Otherwise "Lower", 8, has.
fn spells(
  visits: [(Second, Second)],
  blocked: (Second, Second) = (0, 0),
) -> List<(Int, Int, Int, Int)> {
  outline = Outline([watchful("Upper", :main_blocked), watchful("Lower", :order_waiting)])
  events = visits.map(((from, until)) => Event { trouble: :person_nearby, from, until })
    + [Event { trouble: :main_blocked, from: blocked.0, until: blocked.1 }]
  inner_flurries(replay(outline.root(), Situation { seconds: 60, events }))
    .map(it => (it.goal, it.from, it.to, it.switches))
}

test "four switches inside a goal are rapid in fifteen seconds, but not in sixteen" {
  expect spells([(5, 6), (7, 20)]) == [(8, 5, 20, 4)]
  expect spells([(5, 6), (7, 21)]).is_empty()
}

test "spells inside a goal are one if they share a switch, and not if they're only close" {
  expect spells([(1, 2), (3, 16), (29, 30), (31, 60)]) == [(8, 1, 31, 7)]
  expect spells([(1, 2), (3, 4), (19, 20), (21, 22)]) == [(8, 1, 4, 4), (8, 19, 22, 4)]
}

test "each goal's switches are counted by themselves, and losing control isn't one" {
  expect spells([(1, 2), (4, 5)], blocked: (3, 60)).is_empty()
  expect spells([(1, 2), (4, 5), (6, 7), (10, 11)], blocked: (3, 9))
    == [(8, 1, 11, 4), (1, 4, 7, 4)]
}

test "failures and retries aren't switches" {
  situation = Situation {
    start: :shelf,
    events: [Event { trouble: :slippery_tote, from: 0, until: 90 }],
  }

  played = replay(Outline([retry("Grip", 9, [chore(:pick_up, 1)])]).root(), situation)
  expect played.record.runs.count(run => run.ending == :failed and run.until <= 15) >= 4
  expect inner_flurries(played).is_empty()
}

test "nor is running out of time" {
  hold = within(1, sequence("", [chore(:hold_still, 9)]))
  played = replay(Outline([retry("Wait", 9, [hold])]).root(), Situation {})
  expect played.record.runs.count(run => run.ending == :out_of_time and run.until <= 15) >= 4
  expect inner_flurries(played).is_empty()
}

test "the stretches cover just the seconds at which their goals hold control" (
  edits: List<Edit>,
  script: Script,
) {
  frames = replay(sample_after(edits).root(), script.situation()).frames
  held = stretches(frames)
  for second, frame in frames {
    goals = held.filter(it => it.from <= second < it.until).map(it => it.goal)
    expect goals.size <= 1 and goals.first() == frame.goal()
  }
}

test "a robot that ignores people and its battery has close calls and runs flat" {
  situation = Situation {
    battery: 6,
    events: [Event { trouble: :person_nearby, from: 4, until: 30 }],
  }

  played = replay(Outline([drive(:shelf)]).root(), situation)
  expect tally(played.frames)
    == Tally { delivered: 0, lowest_battery: 0, flat_at: 6, close_calls: 2 }
}

test "an action that's tried and fails was reached, and each other has its reason" {
  outline = Outline([
    chore(:put_down, 1),
    sequence("Unload", [when(:carrying), fallback("Inner", [drive(:dock)])]),
    fallback("Idle", [chore(:hold_still, 1), chore(:sound_horn, 1)]),
    sequence("Help", [chore(:call_for_help, 1)]),
  ])
  found = never_reached(outline, [Trial(outline, Situation {})])
  expect found.map(it => "{it.id}: {it.reason}") == [
    "5: In “Unload”, the lines before it never all succeed.",
    "8: In “Idle”, the lines before it never all fail.",
    "10: The goals above “Help” never all fail.",
  ]
}

test "an interruption is blamed just when the branch would otherwise have got that far" (
  seed: u32,
) {
  var rng = random.new(seed)
  outline = drawn_outline(edit rng)
  trial = Trial(outline, drawn_situation(edit rng))
  frames = trial.played.frames
  var missed = Set<Int>()
  for second in 1..frames.size {
    for id in frames[second - 1].visit.control() {
      if frames[second].visit.find(id) is not none or frames[second].ended is none { continue }
      place = frames[second - 1].visit.find(id)?.children.size else 0
      goes_on = carried_on(trial.played, second, id).children
      next = goes_on.get(place) else continue
      if not has_more_to_do(goes_on[place - 1], second) { missed.add(next.id) }
    }
  }

  for found in never_reached(outline, [trial]) {
    first_untried = outline.path_to(found.id).first_where(id => not trial.reached.has(id))
    expect found.reason.contains("is interrupted") == missed.has(first_untried else root_id)
  }
}

test "an action never gets to work if it always fails at once, or has nothing to do" {
  var outline = Outline([
    chore(:put_down, 1),
    sequence("Park", [drive(:packing), chore(:charge, 5)]),
    chore(:hold_still, 1),
  ])

  // They're given in the order that they're read in, which a move makes unlike that of their ids.
  outline.move(2, root_id, 1)
  at_packing = Trial(outline, Situation {})
  expect never_working(outline, [at_packing]).map(it => it.id) == [3, 4, 1]

  // Working in one situation is enough.
  from_the_shelf = Trial(outline, Situation { start: :shelf })
  expect never_working(outline, [at_packing, from_the_shelf]).map(it => it.id) == [4, 1]
}

test "every action is on some record, never reached or never working, and only one of those" (
  seed: u32,
) {
  var rng = random.new(seed)
  outline = drawn_outline(edit rng)
  trials = List.filled_by(1 + rng.below(3), _ => Trial(outline, drawn_situation(edit rng)))
  recorded = Set.of(trials.flat_map(trial => trial.played.record.runs.map(run => run.choice.id)))
  listed = never_reached(outline, trials).map(it => it.id)
    + never_working(outline, trials).map(it => it.id)
  expect (recorded.keys() + listed).sorted()
    == outline.lines.filter(it => it.step is :act(_)).map(it => it.id).sorted()
}
