// Finds the first decision that differs between two outlines in one situation, and says why.
import ./decide { Visit }
import ./outline { Outline, root_id }
import ./replay { Frame }
import ./steps { Action }
import ./times { clock }

// A decision is what the robot is told to do, whichever line tells it to.
pub type Decision = nothing | start(Action) | continue_with(Action)

pub fn decision(frame: Frame) -> Decision {
  claim match result {
    :nothing => frame.choice is none
    :start(action) | :continue_with(action) => frame.choice?.action == action
  }

  choice = frame.choice else return :nothing
  if choice.since == frame.visit.second {
    :start(choice.action)
  } else {
    :continue_with(choice.action)
  }
}

pub fn Decision.label(self) -> Text {
  match self {
    :nothing => "No action"
    :start(action) => action.label()
    :continue_with(action) => "{action.label()}, continued"
  }
}

pub fn first_change(before: [Frame], now: [Frame]) -> Int? {
  require before.size == now.size
  claim if result is some(second) {
    0 <= second < now.size and decision(before[second]) != decision(now[second])
  }

  claim every second in 0..(result else now.size) {
    decision(before[second]) == decision(now[second])
  }

  for second in 0..now.size {
    if decision(before[second]) != decision(now[second]) { return second }
  }

  none
}

// One outline at the second of a change.
pub data Side { outline: Outline, frame: Frame }

// `fork` is the lowest branch that holds control in both outlines.
pub data Change { second: Int, was: Decision, now: Decision, fork: Int, reason: Text }

// A branch was out of time at this second in just one outline, which is the present one if
// `is_new`.
pub data Expiry { id: Int, second: Int, is_new: Bool }

// Running out of time may change no decision until later, as when a retry only loses count of its
// tries. So this looks back from a change to when the two walks were last at the same point.
pub fn expiries_behind(change: Int, before: [Frame], now: [Frame]) -> List<Expiry> {
  var found = List<Expiry>()
  for second in reverse 0..=change {
    if second < change and handed_on(before[second].visit) == handed_on(now[second].visit) { break }
    (old_ids, new_ids) = (before[second].out_of_time(), now[second].out_of_time())
    for id in new_ids + old_ids {
      if old_ids.has(id) != new_ids.has(id) and not found.any(it => it.id == id) {
        found.push(Expiry { id, second, is_new: new_ids.has(id) })
      }
    }
  }

  found
}

// All that a walk hands on to the next: each line in control, since when, and on which try.
fn handed_on(visit: Visit) -> List<(Int, Int, Int)> {
  child = visit.children.last() else return []
  if child.outcome != :running { return [] }
  [(child.id, child.since, child.attempt)] + handed_on(child)
}

pub fn explain(before: Side, now: Side, expiries: [Expiry]) -> Change {
  (old_path, new_path) = (before.frame.visit.control(), now.frame.visit.control())
  var shared = 0
  while old_path.get(shared) is some(id) and new_path.get(shared) == id { shared += 1 }

  var sentences = expiries.map(expiry => describe_expiry(expiry, before, now))
  if now.frame.visit.children.last() is some(goal) and goal.outcome == :succeeded {
    sentences.push("“{now.outline.label(goal.id)}” succeeds first.")
  }

  if new_path.get(shared) is some(winner)
      and not expiries.any(it => it.id == winner and not it.is_new) {
    sentences.push(why_it_won(winner, before, now))
  }

  if old_path.get(shared) is some(loser) and not expiries.any(it => it.id == loser and it.is_new) {
    sentences.push(why_it_lost(loser, before, now))
  }

  fork = new_path[..shared].last() else root_id
  Change {
    second: now.frame.visit.second,
    was: decision(before.frame),
    now: decision(now.frame),
    fork,
    reason: if sentences.is_empty() {
      why_it_differs(fork, before, now)
    } else {
      sentences.join(" ")
    },
  }
}

fn describe_expiry(expiry: Expiry, before: Side, now: Side) -> Text {
  when = if expiry.second == now.frame.visit.second { "" } else { " at {clock(expiry.second)}" }
  if expiry.is_new {
    return "“{now.outline.label(expiry.id)}” is out of time{when}."
  }

  "“{before.outline.label(expiry.id)}” used to be out of time{when}."
}

fn why_it_won(id: Int, before: Side, now: Side) -> Text {
  name = "“{now.outline.label(id)}”"
  if before.outline.line(id) is none { return "{name} is new." }
  visit = before.frame.visit.find(id) else return "{name} now gets a turn."
  match visit.outcome {
    :failed => "{name} used to fail{place_of_failure(visit, before.outline)}."
    :succeeded => "{name} used to be done by now."
    :running => "{name} now runs in another branch."
  }
}

fn why_it_lost(id: Int, before: Side, now: Side) -> Text {
  name = "“{before.outline.label(id)}”"
  if now.outline.line(id) is none { return "{name} is gone." }
  visit = now.frame.visit.find(id) else return "{name} is no longer tried."
  match visit.outcome {
    :failed => "{name} now fails{place_of_failure(visit, now.outline)}."
    :succeeded => "{name} is now done already."
    :running => "{name} has moved."
  }
}

// The same line holds control in both outlines.
fn why_it_differs(id: Int, before: Side, now: Side) -> Text {
  if before.outline.line(id)?.step != now.outline.line(id)?.step {
    return "The line was rewritten."
  }

  "The same line took control at another moment."
}

fn place_of_failure(visit: Visit, outline: Outline) -> Text {
  culprit = last_tried(visit)
  if culprit == visit.id { "" } else { " at “{outline.label(culprit)}”" }
}

// No line inside a branch is to blame for its running out of time.
fn last_tried(visit: Visit) -> Int {
  if visit.is_out_of_time { return visit.id }
  last_tried(visit.children.last() else return visit.id)
}
