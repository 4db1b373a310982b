// The record of actions. Nothing gets a motor except through here.
import ./situation { Second, max_seconds }
import ./steps { Action, Motor, stopping_seconds }

// The action that holds control: its line, the goal that it serves, and when it was given control.
pub data Choice { id: Int, goal: Int, action: Action, since: Int }

pub table Ending | words: Str {
  unfinished     | "unfinished"
  succeeded      | "succeeded"
  failed         | "failed"
  interrupted    | "interrupted"
  out_of_time    | "out of time"
}

// An action worked from the second `from` up to, but not including, the second `until`.
pub data Run { choice: Choice, from: Second, until: Second, ending: Ending = :unfinished }

pub fn Run.motor(self) -> Motor { @choice.action.motor() }

// An action that's interrupted, or out of time, keeps its motor until that has come to rest.
pub fn Run.stopped_at(self) -> Int {
  if @ending is :interrupted | :out_of_time {
    @until + stopping_seconds(@choice.action)
  } else {
    @until
  }
}

pub type Record { pub readonly runs: List<Run> = [] }
  // An action has ended before the next one starts, and has come to rest too if they share a motor.
  claim every later in 0..@runs.size {
    every earlier in 0..later { makes_way(@runs[earlier], @runs[later]) }
  }

pub spec fn makes_way(earlier: Run, later: Run) -> Bool {
  earlier.ending != :unfinished
    and earlier.until <= later.from
    and if earlier.motor() == later.motor() { earlier.stopped_at() <= later.from }
}

spec fn Run.occupies(self, motor: Motor, second: Int) -> Bool {
  @motor() == motor and @from <= second < @stopped_at()
}

// The rule is only as good as the time that it allows for stopping.
pub proof fn stopping_takes_its_time(run: Run) {
  claim run.stopped_at()
    == run.until + match (run.ending, run.choice.action) {
      (:interrupted | :out_of_time, :drive(_, _)) => 1
      (:interrupted | :out_of_time, :chore(:pick_up | :put_down, _)) => 2
      else => 0
    }
}

// This is the harm that the rule is there to prevent: two actions driving one motor at once.
pub proof fn no_motor_is_shared(record: Record, motor: Motor, second: Int) {
  claim every i in 0..record.runs.size {
    every j in 0..record.runs.size {
      if record.runs[i].occupies(motor, second) and record.runs[j].occupies(motor, second) {
        i == j
      }
    }
  }
}

pub fn Record.new() -> Record { Record {} }

pub fn Record.current(self) -> Run? {
  run = try @runs.last()
  if run.ending == :unfinished { run } else { none }
}

pub fn Record.end_current(edit self, ending: Ending) {
  if @current() is not none { @runs[@runs.size - 1].ending = ending }
}

// Returns the run that keeps a motor from being taken at this second, if there is one.
pub fn Record.holder(self, motor: Motor, second: Int) -> Run? {
  @runs.last_where(run => run.motor() == motor and second < run.stopped_at())
}

// Spends a second on the outline's choice. Any other action is interrupted first, and the chosen
// one waits if its motor hasn't come to rest.
pub fn Record.follow(edit self, choice: Choice?, second: Int) {
  require 0 <= second < max_seconds
  proved require every run in @runs { run.until <= second }
  claim every run in @runs { run.until <= second + 1 }
  claim if @current() is some(run) { choice == run.choice and run.until == second + 1 }
  claim if old @current() is some(run) and choice != run.choice {
    @runs[(old @runs).size - 1] == Run { ..run, ending: :interrupted }
  }

  // A chosen action is only ever held up by its own motor.
  claim if choice is some(chosen) and @current() is none {
    @runs.any(run => run.motor() == chosen.action.motor() and second < run.stopped_at())
  }

  if @current() is some(run) and choice == run.choice {
    @runs[@runs.size - 1].until = second + 1
    return
  }

  @end_current(:interrupted)
  if choice is some(chosen) and @holder(chosen.action.motor(), second) is none {
    @runs.push(Run { choice: chosen, from: second, until: second + 1 })
  }
}
