// What a line of the outline can be: a condition, an action or a branch.
import json { Json }
import ./floor { Aisle, Place }
import ./situation { Name, Percent }

pub type ChoreSeconds = Int where 1 <= it <= 60, "must be from 1 to 60"
pub type Tries = Int where 1 <= it <= 9, "must be from 1 to 9"
pub type TimeLimit = Int where 1 <= it <= 120, "must be from 1 to 120"

pub table Sensor | when_true: Str       | when_false: Str {
  battery_low    | "Battery below"      | "Battery at least"
  carrying       | "Carrying a tote"    | "Not carrying a tote"
  order_waiting  | "Order waiting"      | "No order waiting"
  person_nearby  | "Person nearby"      | "Nobody nearby"
  main_blocked   | "Main aisle blocked" | "Main aisle clear"
  back_blocked   | "Back aisle blocked" | "Back aisle clear"
  at_dock        | "At the dock"        | "Away from the dock"
  at_packing     | "At packing"         | "Away from packing"
  at_shelf       | "At the shelf"       | "Away from the shelf"
}

// Only the battery's sensor reads `percent`.
pub data Condition { sensor: Sensor, expects: Bool = true, percent: Percent = 25 }

pub table Motor | label: Str {
  wheels        | "Wheels"
  lift          | "Lift"
  siren         | "Siren"
}

// Charging and holding still both need the wheels, to keep them locked.
pub table Chore | label: Str      | motor: Motor | usual_seconds: ChoreSeconds {
  pick_up       | "Pick up tote"  | :lift        | 3
  put_down      | "Put down tote" | :lift        | 2
  charge        | "Charge"        | :wheels      | 20
  hold_still    | "Hold still"    | :wheels      | 4
  sound_horn    | "Sound horn"    | :siren       | 2
  call_for_help | "Call for help" | :siren       | 5
}

// A drive takes a second for each tile, and a chore takes as long as it says.
pub type Action = drive(place: Place, aisle: Aisle) | chore(chore: Chore, seconds: ChoreSeconds)

pub table Flow | label: Str {
  sequence     | "Sequence"
  fallback     | "Fallback"
  retry        | "Retry"
}

// A branch that `rechecks` starts from its first child every second. Any other carries on with the
// child that was running. A retry never rechecks, and nothing else reads `tries`. `limit` is the
// most seconds for which it may hold control at a stretch.
pub data Branch {
  flow: Flow,
  name: Name = "",
  rechecks: Bool = false,
  tries: Tries = 3,
  limit: TimeLimit? = none,
}

pub type Step = check(Condition) | act(Action) | branch(Branch)

pub Sensor is Json
pub Condition is Json
pub Chore is Json
pub Action is Json
pub Flow is Json
pub Branch is Json
pub Step is Json

pub fn Condition.label(self) -> Text {
  words = if @expects { @sensor.when_true } else { @sensor.when_false }
  if @sensor == :battery_low { "{words} {@percent}%" } else { words }
}

pub fn Action.label(self) -> Text {
  match self {
    :drive(place, aisle) => "Drive to {place.label} by {aisle.label}"
    :chore(chore, seconds) => "{chore.label} for {seconds} s"
  }
}

pub fn Action.motor(self) -> Motor {
  match self {
    :drive(_, _) => :wheels
    :chore(chore, _) => chore.motor
  }
}

// How long the motor takes to come to rest if the action is interrupted, or is out of time.
pub table stopping_seconds(action: Action) -> Int {
  :drive(_, _)                                => 1
  :chore(:pick_up, _) or :chore(:put_down, _) => 2
  else                                        => 0
}

pub fn Branch.starts_over(self) -> Bool { @rechecks and @flow != :retry }

pub fn Branch.label(self) -> Text {
  if @name.is_blank() { @flow.label } else { @name.trim() }
}

// Says how the branch goes through its children.
pub fn Branch.manner(self) -> Text {
  if @flow == :retry { return @tries.with_noun("try", "tries") }
  if @rechecks { "{@flow.name}, rechecks" } else { @flow.name }
}

pub fn Branch.limit_label(self) -> Text? { "within {try @limit} s" }

pub fn Step.label(self) -> Text {
  match self {
    :check(condition) => "{condition.label()}?"
    :act(action) => action.label()
    :branch(branch) => branch.label()
  }
}
