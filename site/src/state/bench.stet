// The workspace that's open, its history, and its replays.
import extra/undo
import ../rules/outline { Outline }
import ../rules/sweep
import ../rules/trial { Trial, never_reached, never_working }
import ../rules/workspace { Workspace }
import ./saving

var history = undo.History<Workspace>.new(max_steps: 200)
var chosen = 0

// The value of the open situation's sweep whose variant is showing.
pub var chosen_value: Int? = none
var last_gesture: Text? = none

// The outline as it was before its last change, and one that the person chose to keep instead.
var previous: Outline? = none
pub var pinned: Outline? = none

// The ids of the lines in every outline that has been left, any of which may be compared again.
pub var past_ids = Set<Int>()

pub live workspace = saving.workspace
pub live outline = @workspace.outline
pub live situations = @workspace.situations
pub live trials = @situations.map(situation => Trial(@outline, situation))

pub live unreached = never_reached(@outline, @trials)
pub live workless = never_working(@outline, @trials)

pub live baseline = if @pinned is none { @previous } else { @pinned }

pub live baseline_trials = if @baseline is some(earlier) {
  @situations.map(situation => Trial(earlier, situation))
} else {
  []
}

pub live changes =
  List.filled_by(@trials.size, i => @trials[i].change_from(try @baseline_trials.get(i)))

pub live situation_index = min(@chosen, @situations.size - 1)
pub live situation = @situations[@situation_index]
pub live variant = sweep.variant(@situation, try @chosen_value)

// These are what the stage shows: the variant if one is open, and otherwise the open situation.
pub live shown = @variant else @situation
pub live trial = if @variant is none { @trials[@situation_index] } else { Trial(@outline, @shown) }

pub live baseline_trial = if @variant is some(varied) and @baseline is some(earlier) {
  Trial(earlier, varied)
} else {
  @baseline_trials.get(@situation_index)
}

pub live change = @trial.change_from(try @baseline_trial)

pub live can_undo = @history.can_undo()
pub live can_redo = @history.can_redo()

// Goals are colored in the order of their ids, so that a goal keeps its color when it's moved.
live goal_ids =
  Set.of((@outline.goals() + (@baseline?.goals() else [])).map(goal => goal.id)).keys().sorted()

pub fn hue(goal: Int?) -> Int? { try @goal_ids.find(try goal) % 8 }

pub fn choose_situation(index: Int, value: Int? = none) {
  @chosen = index
  @chosen_value = value
}

pub fn set_pinned(is_pinned: Bool) {
  @pinned = if is_pinned { @baseline } else { none }
}

pub fn forget_baseline() {
  @previous = none
  @pinned = none
}

// Makes a change as one step that can be undone. The changes of one `gesture`, such as a drag,
// share a step until it ends.
pub fn commit(next: Workspace, gesture: Text? = none) {
  if next == @workspace { return }
  if gesture is none or gesture != @last_gesture { @history.record(@workspace) }
  adopt(next)
  @last_gesture = gesture
}

pub fn end_gesture() { @last_gesture = none }

pub fn undo() {
  var next = copy @workspace
  if @history.undo(edit next) { adopt(next) }
}

pub fn redo() {
  var next = copy @workspace
  if @history.redo(edit next) { adopt(next) }
}

fn adopt(next: Workspace) {
  if not saving.is_up_to_date() { return }

  if next.outline != @outline {
    @previous = @outline
    for line in @outline.lines { @past_ids.add(line.id) }
  }

  end_gesture()

  // A situation that changes is opened, so that Undo never does something out of sight.
  @chosen = next.first_changed_situation(@workspace) else @situation_index
  if next.situations != @situations { @chosen_value = none }
  saving.save(next)
}

// Another tab has changed the workspace, and undoing here would erase its work.
pub fn forget_the_past() {
  @history.clear()
  end_gesture()
  @previous = none
  @chosen_value = none
}
