// A sweep tries a situation at a range of starting batteries, or of one event's starts.
import json { Json }
import ./situation { Event, Second, Situation }

pub const max_values = 101

pub type Subject = battery | event(index: Size)

// Its values are from `from` to `to`, and include both.
pub data Sweep { subject: Subject, from: Second, to: Second }
  where from <= to < from + max_values and (subject != :battery or to <= 100)

pub Subject is Json
pub Sweep is Json

pub type Refusal = backward | oversized | out_of_bounds

pub fn Sweep.size(self) -> Int { @to - @from + 1 }

// The highest value that can be set by hand.
pub fn highest_value(situation: Situation, subject: Subject) -> Int {
  if subject == :battery { 100 } else { situation.seconds }
}

pub fn checked_sweep(situation: Situation, subject: Subject, from: Int, to: Int) -> Sweep {
  spec highest = if subject == :battery { 100 } else { Int(situation.seconds) }
  claim succeeds == (0 <= from <= to <= highest and to - from + 1 <= 101)
  claim if succeeds {
    result.subject == subject and result.from == from and result.to == to
  }

  if to < from { fail Refusal.backward }
  if from < 0 or to > highest_value(situation, subject) { fail Refusal.out_of_bounds }
  if to - from >= max_values { fail Refusal.oversized }
  Sweep { subject, from, to }
}

// Returns the situation as it would be set up by hand for one value of its sweep.
pub fn variant(situation: Situation, value: Int) -> Situation? {
  claim (result is not none) == (situation.sweep is some(it) and it.from <= value <= it.to)
  claim if result is some(varied) { is_set_up_for(situation, value, varied) }

  sweep = try situation.sweep
  if value < sweep.from or value > sweep.to { return none }
  match sweep.subject {
    :battery => Situation { ..situation, battery: value, sweep: none }
    :event(index) => {
      var events = situation.events
      until = min(value + events[index].until - events[index].from, situation.seconds)

      // A situation that was shortened can end before the event starts.
      events[index] = Event { ..events[index], from: value, until: max(until, value) }
      Situation { ..situation, events, sweep: none }
    }
  }
}

// The swept thing has the value, and nothing else differs. An event covers as many seconds as it
// did, less those that are past the end.
spec fn is_set_up_for(saved: Situation, value: Int, varied: Situation) -> Bool {
  subject = saved.sweep?.subject else return false
  varied.sweep is none
    and varied.name == saved.name
    and varied.seconds == saved.seconds
    and varied.start == saved.start
    and varied.expectations == saved.expectations
    and varied.battery == (if subject == :battery { value } else { saved.battery })
    and varied.events.size == saved.events.size
    and every index, was in saved.events {
      moved = varied.events[index]
      if subject == :event(index) {
        moved.trouble == was.trouble and moved.from == value and every second: Int {
          (moved.from <= second < moved.until)
            == (value <= second < value + was.until - was.from and second < saved.seconds)
        }
      } else {
        moved == was
      }
    }
}

// A sweep stays with its own event, and goes if that does.
pub fn without_event(situation: Situation, index: Size) -> Situation {
  require index < situation.events.size
  claim result.events == situation.events[..index] + situation.events[index + 1..]
  claim (result.sweep is none)
    == (situation.sweep is none or situation.sweep?.subject == some(:event(index)))
  claim if situation.sweep is some(was) and result.sweep is some(now) {
    (now.from, now.to) == (was.from, was.to) and match was.subject {
      :battery => now.subject == :battery
      :event(at) => now.subject == :event(if at < index { at } else { at - 1 })
        and now.subject is :event(moved)
        and result.events[moved] == situation.events[at]
    }
  }

  var events = situation.events
  _ = events.remove(index)
  sweep = match situation.sweep {
    some(it) if it.subject == :event(index) => none
    some(it) if it.subject is :event(at) and at > index => Sweep { ..it, subject: :event(at - 1) }
    else => situation.sweep
  }

  Situation { ..situation, events, sweep }
}
