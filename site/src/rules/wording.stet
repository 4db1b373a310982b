// Puts a replay into words.
import ./decide { Visit }
import ./findings { Flurry, InnerFlurry }
import ./outline { Outline }
import ./record { Run }
import ./replay { Frame, Replay }
import ./robot { charge_per_second }
import ./situation { Situation }
import ./standing { Standing, deadlines, interrupted_lines, walk_after }
import ./steps { Action, Flow }
import ./sweep { Subject }

pub fn clock(second: Int) -> Text { "{second / 60}:{(second % 60).zero_pad(2)}" }

expect clock(7) == "0:07" and clock(125) == "2:05"

// Reads a time such as "1:29", or a number of seconds.
pub fn read_clock(text: Str) -> Int? {
  (minutes, some(seconds)) = text.trim().cut(':') else return text.trim().to_int()
  if seconds.size != 2 { return none }
  within = try u8.of(try seconds.parse_digits(10))
  if within >= 60 { return none }
  Int(try u8.of(try minutes.parse_digits(10))) * 60 + within
}

expect read_clock(" 1:29 ") == 89 and read_clock("89") == 89
expect read_clock(each("", "1:", "1:5", "1:60", "-0:05", ":30", "1.5")) is none

pub fn span(from: Int, until: Int) -> Text { "{clock(from)}–{clock(until)}" }

pub fn describe_subject(situation: Situation, subject: Subject) -> Text {
  :event(index) = subject else return "Starting battery"
  event = situation.events[index]
  "Start of {event.trouble.label} ({span(event.from, event.until)})"
}

pub fn describe_variant(varied: Situation, subject: Subject) -> Text {
  :event(index) = subject else return "starting battery {varied.battery}%"
  event = varied.events[index]
  "{event.trouble.label} at {span(event.from, event.until)}"
}

pub fn describe_value(subject: Subject, value: Int) -> Text {
  if subject == :battery { "{value}%" } else { clock(value) }
}

pub fn describe_range(subject: Subject, from: Int, to: Int) -> Text {
  if from == to { return describe_value(subject, from) }
  if subject == :battery { "{from}–{to}%" } else { span(from, to) }
}

// The values are in order. Neighbors are joined into a range.
pub fn describe_values(subject: Subject, values: [Int]) -> Text {
  var ranges = List<(Int, Int)>()
  for value in values {
    if ranges.last() is some((from, to)) and to + 1 == value {
      ranges[ranges.size - 1] = (from, value)
    } else {
      ranges.push((value, value))
    }
  }

  ranges.map(((from, to)) => describe_range(subject, from, to)).join(", ")
}

expect describe_values(:battery, [0, 2, 3, 100]) == "0%, 2–3%, 100%"
expect describe_values(:event(0), [21, 59, 60, 61]) == "0:21, 0:59–1:01"

// A word or two that fit on a bar of the timeline.
pub fn short_label(action: Action) -> Text {
  match action {
    :drive(place, :main) => "To {place.name}"
    :drive(place, :back) => "To {place.name}, back aisle"
    :chore(chore, _) => chore.label
  }
}

pub table describe_branch(flow: Flow) -> Str {
  :sequence => "Does its lines in order, and fails as soon as one fails."
  :fallback => "Tries its lines in order, and succeeds as soon as one succeeds."
  :retry    => "Does its lines in order. If one fails, it starts again a second later."
}

pub fn describe_action(action: Action) -> Text {
  match action {
    :drive(_, _) => "Takes a second and 1% a tile, and fails at a barrier. The aisle only matters for crossing the floor."
    :chore(:pick_up, _) =>
      "Needs the robot at the shelf, with no tote. Uses the lift, and 1% a second."
    :chore(:put_down, _) =>
      "Needs the robot at packing, with a tote. Uses the lift, and 1% a second."
    :chore(:charge, _) =>
      "Needs the robot at the dock. Gains {charge_per_second}% a second, and ends early when full."
    :chore(:hold_still, _) => "Locks the wheels, and never fails."
    :chore(:sound_horn | :call_for_help, _) => "Uses the siren, and never fails."
  }
}

pub fn describe_run(run: Run) -> Text {
  "{run.choice.action.label()}, {span(run.from, run.until)}, {run.ending.words}"
}

pub fn describe_ending(run: Run) -> Text {
  match run.ending {
    :unfinished => "Still going"
    :succeeded => "Succeeded"
    :failed => "Failed"
    :interrupted => "Interrupted, stopped at {clock(run.stopped_at())}"
    :out_of_time => "Out of time"
  }
}

pub fn describe_flurry(outline: Outline, flurry: Flurry) -> Text {
  goals = flurry.goals.map(id => outline.label(id)).join(" ⇄ ")
  "{goals}: {flurry.switches} switches in {span(flurry.from, flurry.to)}"
}

pub fn describe_inner_flurry(outline: Outline, flurry: InnerFlurry) -> Text {
  goal = outline.label(flurry.goal)
  "Inside {goal}: {flurry.switches} switches in {span(flurry.from, flurry.to)}"
}

pub fn describe_standing(standing: Standing) -> Text {
  match standing {
    :untried => "not tried"
    :in_control => "holds control"
    :interrupted => "interrupted"
    :cut_short => "cut short"
    :succeeded(second) => "succeeded at {clock(second)}"
    :failed(second) => "failed at {clock(second)}"
    :out_of_time(second) => "out of time at {clock(second)}"
  }
}

// Returns a few sentences on what the robot is doing at this second.
pub fn narrate(outline: Outline, played: Replay, second: Int) -> List<Text> {
  next = what_comes_next(outline, played, second)
  expired = played.frames[second].out_of_time().map(id => "“{outline.label(id)}” is out of time.")
  id = interrupted_lines(played, second).last() else return expired + [next]
  goal = outline.path_to(id)[0]
  place = if goal == id { "" } else { " in “{outline.label(goal)}”" }
  ["Interrupts “{outline.label(id)}”{place}.", next]
}

fn what_comes_next(outline: Outline, played: Replay, second: Int) -> Text {
  frame = played.frames[second]
  deadline = deadlines(played.root, frame.visit).min_by(it => it.1)
  choice = frame.choice else return why_idle(outline, frame, deadline)
  if not frame.is_working { return "Waits for the {choice.action.motor().name} to stop." }

  end = supposed_end(played, second)
  if deadline is some((id, due)) and due < end {
    sequel = describe_walk(outline, walk_after(played, second, due, none), choice.id)
    return "When “{outline.label(id)}” reaches its limit at {clock(due)}, {sequel}."
  }

  can_fail = choice.action is not :chore(:hold_still | :sound_horn | :call_for_help, _)
  opening = if can_fail { "If this fails" } else { "When this is done" }
  walk = walk_after(played, second, end, if can_fail { :failed } else { :succeeded })
  "{opening}, {describe_walk(outline, walk, choice.id)}."
}

// What follows the working action can depend on when it ends, since a branch may be due by then. A
// pick-up slips only at its end, and any other failure could come in the very next second.
fn supposed_end(played: Replay, second: Int) -> Int {
  run = played.record.runs.last_where(it => it.from <= second) else panic("an action is working")
  match run.choice.action {
    :chore(:pick_up | :hold_still | :sound_horn | :call_for_help, seconds) => run.from + seconds
    else => second + 1
  }
}

// `current` is the line whose action the walk would follow.
fn describe_walk(outline: Outline, walk: Visit, current: Int) -> Text {
  if walk.children.last() is some(goal) and goal.outcome == :succeeded {
    return "“{outline.label(goal.id)}” succeeds, and the robot rests for a second"
  }

  next = walk.control().last() else return "it has no other action to try"
  again = if outline.path_to(current).has(next) { " again" } else { "" }
  "it tries “{outline.label(next)}”{again}"
}

fn why_idle(outline: Outline, frame: Frame, deadline: (Int, Int)?) -> Text {
  if frame.visit.control().last() is some(id) and frame.visit.find(id) is some(retry) {
    if deadline is some((timed, due)) and due == frame.visit.second + 1 {
      return "Try {retry.attempt} has failed, and “{outline.label(timed)}” reaches its limit in a second."
    }

    return "Try {retry.attempt} has failed. The next one starts in a second."
  }

  goal = frame.visit.children.last() else return "The outline has no goals."
  if goal.outcome == :failed { return "Every goal has failed." }
  "“{outline.label(goal.id)}” has succeeded, so no later goal is tried in this second."
}
