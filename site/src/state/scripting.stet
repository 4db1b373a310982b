// What a person does to the situations.
import ../rules/expectation { Expectation }
import ../rules/situation { Event, Situation, Trouble, max_events, max_expectations }
import ../rules/sweep { Sweep, without_event }
import ../rules/sweep_wording { describe_value }
import ../rules/workspace { Workspace, max_situations }
import ./bench
import ./playback
import ./stage

const usual_event_seconds = 15

pub live can_add_situation = bench.situations.size < max_situations
pub live can_remove_situation = bench.situations.size > 1
pub live can_add_event = stage.situation.events.size < max_events
pub live can_add_expectation = stage.situation.expectations.size < max_expectations

pub type Form = expectation(index: Int) | sweep

// The dialog that's open, which is about the open situation.
pub var form: Form? = none

// Another tab can change the situation under a form.
task close_stale_form {
  restart on stage.situation

  close_form()
}

pub fn open_form(form: Form) { @form = form }

pub fn close_form() { @form = none }

pub fn add_situation(situation: Situation) {
  if not @can_add_situation { return }
  bench.commit(Workspace { ..bench.workspace, situations: bench.situations + [situation] })
  playback.go_to(0)
}

pub fn keep_variant() {
  subject = stage.situation.sweep?.subject else return
  value = stage.chosen_value else return
  add_situation(stage.shown.renamed_for(describe_value(subject, value)))
}

pub fn remove_situation() {
  if not @can_remove_situation { return }
  var situations = bench.situations
  _ = situations.remove(stage.situation_index)
  bench.commit(Workspace { ..bench.workspace, situations })
}

pub fn set_situation(situation: Situation, gesture: Text? = none) {
  var situations = bench.situations
  situations[stage.situation_index] = situation
  bench.commit(Workspace { ..bench.workspace, situations }, gesture: gesture)
}

// The event starts at the second that's showing.
pub fn add_event(trouble: Trouble) {
  if not @can_add_event { return }
  until = min(playback.second + usual_event_seconds, stage.situation.seconds)
  event = Event { trouble, from: playback.second, until }
  set_situation(Situation { ..stage.situation, events: stage.situation.events + [event] })
}

pub fn drag_event(index: Int, from: Int, until: Int) {
  var events = stage.situation.events
  events[index] = events[index].dragged(from, until, stage.situation.seconds)
  set_situation(
    Situation { ..stage.situation, events },
    gesture: "event {stage.situation_index} {index}",
  )
}

pub fn remove_event(index: Int) { set_situation(without_event(stage.situation, index)) }

// An `index` just past the last expectation adds one.
pub fn set_expectation(index: Int, expected: Expectation) {
  var expectations = stage.situation.expectations
  if index < expectations.size {
    expectations[index] = expected
  } else {
    expectations.push(expected)
  }

  set_situation(Situation { ..stage.situation, expectations })
  close_form()
}

pub fn remove_expectation(index: Int) {
  var expectations = stage.situation.expectations
  _ = expectations.remove(index)
  set_situation(Situation { ..stage.situation, expectations })
}

pub fn set_sweep(sweep: Sweep?) {
  set_situation(Situation { ..stage.situation, sweep })
  close_form()
}
