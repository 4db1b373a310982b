// Outlines and situations for tests. Generated values are mostly small, so those that are drawn
// from a seed go up to the limits: a hundred lines, twelve events and 240 seconds.
import random { Rng }
import ./expectation { Expectation, Response }
import ./floor { Aisle, Place }
import ./notation { chore, drive, fallback, sequence, when }
import ./outline { Outline, max_lines, root_id }
import ./sample
import ./situation { Event, Situation, Trouble, max_events, max_seconds }
import ./steps { Branch, Chore, Condition, Flow, Sensor, Step, TimeLimit }

fn pick<T: Copy>(edit rng: Rng, items: [T]) -> T { items[rng.below(items.size)] }

// Half of the situations are as long as they can be.
pub fn drawn_situation(edit rng: Rng) -> Situation {
  seconds = if rng.chance(0.5) { max_seconds } else { 20 + rng.below(max_seconds - 19) }
  var events = List<Event>()
  for _ in 0..max_events {
    from = rng.below(seconds)
    until = min(from + rng.below(30), max_seconds)
    events.push(Event { trouble: pick(edit rng, Trouble.all), from, until })
  }

  Situation { seconds, battery: rng.below(101), start: pick(edit rng, Place.all), events }
}

// There's one of each kind, and two more with a deadline.
pub fn drawn_expectations(edit rng: Rng) -> List<Expectation> {
  var drawn: List<Expectation> = [
    :delivers(1 + rng.below(6)),
    :battery_above(rng.below(30)),
    :no_close_call,
  ]
  for longest in [3, 20, 60] {
    drawn.push(:responds(Response {
      chore: pick(edit rng, Chore.all),
      seconds: rng.below(longest + 1),
      trouble: pick(edit rng, Trouble.all),
    }))
  }

  drawn
}

// Most outlines begin by recharging, or the robot would be flat long before the end. Each other
// goal begins with a condition, so that goals take control from each other as the world changes.
pub fn drawn_outline(edit rng: Rng) -> Outline {
  to_dock = fallback("", [drive(:dock), drive(:dock, aisle: :back)])
  recharge = sequence("", [when(:battery_low, percent: 30), to_dock, chore(:charge, 20)])
  var outline = if rng.chance(0.8) { Outline([recharge]) } else { Outline([]) }
  first_drawn = outline.lines.size
  for _ in 0..1 + rng.below(6) {
    branch = Branch { flow: :sequence, rechecks: rng.chance(0.5), limit: drawn_limit(edit rng) }
    goal = outline.add(:branch(branch), root_id)
    _ = outline.add(:check(drawn_condition(edit rng)), goal else root_id)
  }

  size = if rng.chance(0.2) { max_lines } else { 15 + rng.below(30) }
  while outline.lines.size < size {
    anchor = pick(edit rng, outline.lines[first_drawn..]).id
    _ = outline.add(drawn_step(edit rng), anchor)
  }

  outline
}

fn drawn_condition(edit rng: Rng) -> Condition {
  Condition {
    sensor: pick(edit rng, Sensor.all),
    expects: rng.chance(0.6),
    percent: rng.below(101),
  }
}

pub fn drawn_step(edit rng: Rng) -> Step {
  match rng.below(10) {
    0 => :check(drawn_condition(edit rng))
    1..=3 => :act(:drive(pick(edit rng, Place.all), pick(edit rng, Aisle.all)))
    4..=6 => {
      longest = if rng.chance(0.1) { 60 } else { 6 }
      :act(:chore(pick(edit rng, Chore.all), 1 + rng.below(longest)))
    }
    else => :branch(Branch {
      flow: pick(edit rng, Flow.all),
      rechecks: rng.chance(0.5),
      tries: 1 + rng.below(9),
      limit: drawn_limit(edit rng),
    })
  }
}

// Most limits are short, so that they run out, and nested ones do in the same second.
pub fn drawn_limit(edit rng: Rng) -> TimeLimit? {
  if rng.chance(0.6) { return none }
  longest = if rng.chance(0.1) { 120 } else { 8 }
  TimeLimit(1 + rng.below(longest))
}

// The rest is for a test's parameters, which are shrunk when it fails.
// Generated events are kept close together, so that they overlap.
type Soon = Int where 0 <= it <= 40
type LineId = Int where 0 <= it <= 30
pub data Script { battery: u8, start: Place, events: List<(Trouble, Soon, Soon)> }
pub type Edit = add(Step, LineId) | rewrite(LineId, Step) | move(LineId, LineId) | remove(LineId)

// The situation is as long as it can be. If there's room, its events come again at its end, and
// then in its middle.
pub fn Script.situation(self) -> Situation {
  var events = List<Event>()
  for delay in [0, 200, 100] {
    for (trouble, a, b) in @events {
      events.push(Event { trouble, from: delay + min(a, b), until: delay + max(a, b) })
    }
  }

  events.truncate(12)
  Situation { seconds: 240, battery: 100 - Int(@battery) * 37 % 101, start: @start, events }
}

pub fn sample_after(edits: [Edit]) -> Outline {
  var outline = sample.workspace().outline
  for change in edits {
    match change {
      :add(step, anchor) => _ = outline.add(step, anchor)
      :rewrite(id, step) => outline.rewrite(id, step)
      :move(id, before) => outline.move(id, outline.line(before)?.parent else root_id, Int(before))
      :remove(id) => outline.remove(id)
    }
  }

  outline
}
