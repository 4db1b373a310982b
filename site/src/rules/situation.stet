// A situation is a script: how the robot starts, and what goes wrong when.
import json { Json }
import ./expectation { Expectation }
import ./floor { Place }
import ./sweep { Sweep }

pub const max_seconds = 240
pub const max_events = 12
pub const max_expectations = 6
pub const max_name_length = 40

pub type Percent = Int where 0 <= it <= 100, "must be from 0 to 100"
pub type Second = Int where 0 <= it <= max_seconds, "must be from 0 to 240"
pub type Length = Int where 20 <= it <= max_seconds, "must be from 20 to 240"
pub type Name = Text where it.char_count() <= max_name_length, "must be at most 40 characters"

pub table Trouble | label: Str           | effect: Str {
  main_blocked    | "Main aisle blocked" | "A drive fails when it meets the barrier."
  back_blocked    | "Back aisle blocked" | "A drive fails when it meets the barrier."
  person_nearby   | "Person nearby"      | "Any driving counts as a close call."
  slippery_tote   | "Slippery totes"     | "A pick-up that ends now fails."
  charger_off     | "Charger off"        | "Charging fails."
  battery_leak    | "Battery leak"       | "The battery loses an extra 1% a second."
  no_orders       | "No orders"          | "No order is waiting."
}

// The trouble lasts from the second `from` up to, but not including, the second `until`.
pub data Event { trouble: Trouble, from: Second, until: Second } where from <= until

pub data Situation {
  name: Name = "",
  seconds: Length = 90,
  battery: Percent = 100,
  start: Place = :packing,
  events: List<Event> = [],
  expectations: List<Expectation> = [],
  sweep: Sweep? = none,
}
  where events.size <= max_events
    and expectations.size <= max_expectations
    and not (sweep?.subject is some(:event(index)) and index >= events.size)

pub Trouble is Json
pub Event is Json
pub Situation is Json

// Returns the event after a drag has left its ends at `from` and `until`, on a timeline of
// `seconds`. An end that's beyond the timeline is drawn at its edge.
pub fn Event.dragged(self, from: Second, until: Second, seconds: Length) -> Event {
  require from <= until <= seconds
  claim result.trouble == @trouble

  // Each end is drawn where it was left, and one that wasn't moved keeps its second.
  claim min(result.from, seconds) == from and min(result.until, seconds) == until
  claim if min(@from, seconds) == from { result.from == @from }
  claim if min(@until, seconds) == until { result.until == @until }

  Event {
    ..self,
    from: if from == seconds { max(from, @from) } else { from },
    until: if until == seconds { max(until, @until) } else { until },
  }
}

pub fn Situation.title(self) -> Str {
  if @name.is_blank() { "Untitled situation" } else { @name }
}

pub fn Situation.duplicate(self) -> Situation {
  Situation { ..self, name: Name.of("Copy of {@title()}") else @name }
}

// The value is what tells a variant from its situation, so a long name makes room for it.
pub fn Situation.renamed_for(self, value: Str) -> Situation {
  ending = " at {value}"
  name =
    Name.of(@title() + ending) else (@title().first_bytes(max_name_length - ending.size) + ending)
  Situation { ..self, name }
}

pub fn Situation.troubles_at(self, second: Int) -> List<Trouble> {
  claim every trouble: Trouble {
    result.has(trouble) == any event in @events {
      event.trouble == trouble and event.from <= second < event.until
    }
  }

  Trouble.all.filter(trouble => {
    @events.any(event => event.trouble == trouble and event.from <= second < event.until)
  })
}
