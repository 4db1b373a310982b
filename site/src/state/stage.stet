// Which situation is open, and which of its variants, if any.
import ../rules/sweep
import ../rules/trial { Trial }
import ../rules/workspace { Workspace }
import ./baseline
import ./bench
import ./replays

var chosen = 0

// The value of the open situation's sweep whose variant is showing.
pub var chosen_value: Int? = none

pub live situation_index = min(@chosen, bench.situations.size - 1)
pub live situation = bench.situations[@situation_index]
pub live variant = sweep.variant(@situation, try @chosen_value)

// These are what the stage shows: the variant if one is open, and otherwise the open situation.
pub live shown = @variant else @situation

pub live trial = if @variant is none {
  replays.trials[@situation_index]
} else {
  Trial(bench.outline, @shown)
}

pub live baseline_trial = if @variant is some(varied) and baseline.outline is some(earlier) {
  Trial(earlier, varied)
} else {
  replays.baseline_trials.get(@situation_index)
}

pub live change = @trial.change_from(try @baseline_trial)

pub fn choose_situation(index: Int, value: Int? = none) {
  @chosen = index
  @chosen_value = value
}

pub fn leave_variant() { @chosen_value = none }

// A situation that changes is opened, so that Undo never does something out of sight.
pub fn before_change(next: Workspace) {
  @chosen = next.first_changed_situation(bench.workspace) else @situation_index
  if next.situations != bench.situations { leave_variant() }
}
