// A trial is one situation replayed, with all that the page reports about it.
import ./compare { Change, Side, decision, expiries_behind, explain, first_change }
import ./expectation { Verdict, are_true_verdicts, breaks_any, earliest_break, judge_all }
import ./findings {
  Flurry, InnerFlurry, Stretch, Tally, Unreached, choice_was_tried, covers_goals, flurries,
  has_tried, inner_flurries, missed_turns, reached_lines, stretches, tally, unreached_actions,
}
import ./outline { Line, Outline, root_id }
import ./replay { Replay, replay }
import ./situation { Situation }

pub data Trial {
  outline: Outline,
  played: Replay,
  held: List<Stretch>,
  flurries: List<Flurry>,
  inner_flurries: List<InnerFlurry>,
  tally: Tally,
  reached: Set<Int>,
  verdicts: List<Verdict>,
}

// All that the page reports comes from here, and depends on nothing but the arguments.
pub fn Trial.new(outline: Outline, situation: Situation) -> Trial uses nothing {
  claim identical(result.played, replay(outline.root(), situation))
  claim covers_goals(result.held, result.played.frames)
  claim every id: Int {
    result.reached.has(id) == any frame in result.played.frames { has_tried(frame.visit, id) }
  }

  claim every run in result.played.record.runs { result.reached.has(run.choice.id) }
  claim are_true_verdicts(result.verdicts, situation.expectations, result.played.frames)
  claim (result.broken_at() is not none) == breaks_any(situation.expectations, result.played.frames)

  played = replay(outline.root(), situation)
  prove every run in played.record.runs {
    has_tried(played.frames[run.from].visit, run.choice.id)
  } by {
    choice_was_tried(played.root, played.frames[run.from].visit, run.choice)
  }

  held = stretches(played.frames)
  Trial {
    outline,
    held,
    flurries: flurries(held),
    inner_flurries: inner_flurries(played),
    tally: tally(played.frames),
    reached: reached_lines(played),
    verdicts: judge_all(situation.expectations, played.frames),
    played,
  }
}

pub fn Trial.broken_at(self) -> Int? { earliest_break(@verdicts) }

pub fn Trial.has_rapid_switching(self) -> Bool {
  not @flurries.is_empty() or not @inner_flurries.is_empty()
}

spec fn is_action(outline: Outline, id: Int) -> Bool {
  any line in outline.lines_from(root_id) { line.id == id and line.step is :act(_) }
}

spec fn is_reached(id: Int, trials: [Trial]) -> Bool {
  any trial in trials { trial.reached.has(id) }
}

spec fn is_recorded(id: Int, trials: [Trial]) -> Bool {
  any trial in trials {
    any run in trial.played.record.runs { run.choice.id == id }
  }
}

// Returns the actions that none of these trials of the outline has tried.
pub fn never_reached(outline: Outline, trials: [Trial]) -> List<Unreached> {
  claim every id: Int {
    result.any(it => it.id == id) == (is_action(outline, id) and not is_reached(id, trials))
  }

  reached = Set.of(trials.flat_map(trial => trial.reached.keys()))
  missed = Set.of(trials.flat_map(trial => missed_turns(outline, trial.played)))
  unreached_actions(outline, reached, missed)
}

// Returns the actions that one of these trials has tried and none has on its record, in the
// outline's order.
pub fn never_working(outline: Outline, trials: [Trial]) -> List<Line> {
  claim every id: Int {
    result.any(it => it.id == id)
      == (is_action(outline, id) and is_reached(id, trials) and not is_recorded(id, trials))
  }

  recorded = Set.of(trials.flat_map(trial => trial.played.record.runs.map(run => run.choice.id)))
  outline.lines_from(root_id).filter(line => {
    line.step is :act(_)
      and not recorded.has(line.id)
      and trials.any(trial => trial.reached.has(line.id))
  })
}

// `earlier` is a trial of another outline in the same situation.
pub fn Trial.change_from(self, earlier: Trial) -> Change? {
  spec before = earlier.played.frames
  spec now = @played.frames
  claim if result is some(change) {
    0 <= change.second < min(before.size, now.size)
      and change.was == decision(before[change.second])
      and change.now == decision(now[change.second])
      and change.was != change.now
  }

  claim before.size == now.size
    and every at in 0..(result?.second else now.size) { decision(before[at]) == decision(now[at]) }

  second = try first_change(earlier.played.frames, @played.frames)
  expiries = expiries_behind(second, earlier.played.frames, @played.frames)
  explain(earlier.side(second), @side(second), expiries)
}

fn Trial.side(self, second: Int) -> Side {
  Side { outline: @outline, frame: @played.frames[second] }
}
