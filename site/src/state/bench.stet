// The workspace that's open, its history, and its replays.
import storage
import extra/undo
import widgets/toasts
import ../rules/outline { Outline }
import ../rules/sample
import ../rules/sweep
import ../rules/trial { Trial, never_reached, never_working }
import ../rules/workspace { Workspace }

pub const storage_key = "workspace"

live saved = storage.slot(storage_key, sample.workspace(), on.outside_change: forget_the_past())
var history = undo.History<Workspace>.new(max_steps: 200)
var chosen = 0

// The value of the open situation's sweep whose variant is showing.
pub var chosen_value: Int? = none
var last_gesture: Text? = none

// The outline as it was before its last change, and one that the person chose to keep instead.
var previous: Outline? = none
pub var pinned: Outline? = none

// The ids of the lines in every outline that has been left, any of which may be compared again.
pub var past_ids = Set<Int>()

// What was saved when this tab's saves began to fail, and whether another tab has replaced that.
var last_saved_text: Text? = none
pub var is_overtaken = false

pub live is_unreadable = @saved.is_unreadable
pub live workspace = @saved.value
pub live outline = @workspace.outline
pub live situations = @workspace.situations
pub live trials = @situations.map(situation => Trial(@outline, situation))

pub live unreached = never_reached(@outline, @trials)
pub live workless = never_working(@outline, @trials)

pub live baseline = if @pinned is none { @previous } else { @pinned }

pub live baseline_trials = if @baseline is some(earlier) {
  @situations.map(situation => Trial(earlier, situation))
} else {
  []
}

pub live changes =
  List.filled_by(@trials.size, i => @trials[i].change_from(try @baseline_trials.get(i)))

pub live situation_index = min(@chosen, @situations.size - 1)
pub live situation = @situations[@situation_index]
pub live variant = sweep.variant(@situation, try @chosen_value)

// These are what the stage shows: the variant if one is open, and otherwise the open situation.
pub live shown = @variant else @situation
pub live trial = if @variant is none { @trials[@situation_index] } else { Trial(@outline, @shown) }

pub live baseline_trial = if @variant is some(varied) and @baseline is some(earlier) {
  Trial(earlier, varied)
} else {
  @baseline_trials.get(@situation_index)
}

pub live change = @trial.change_from(try @baseline_trial)

pub live can_undo = @history.can_undo()
pub live can_redo = @history.can_redo()

// Goals are colored in the order of their ids, so that a goal keeps its color when it's moved.
live goal_ids =
  Set.of((@outline.goals() + (@baseline?.goals() else [])).map(goal => goal.id)).keys().sorted()

pub fn hue(goal: Int?) -> Int? { try @goal_ids.find(try goal) % 8 }

pub fn choose_situation(index: Int, value: Int? = none) {
  @chosen = index
  @chosen_value = value
}

pub fn set_pinned(is_pinned: Bool) {
  @pinned = if is_pinned { @baseline } else { none }
}

pub fn forget_baseline() {
  @previous = none
  @pinned = none
}

// Makes a change as one step that can be undone. The changes of one `gesture`, such as a drag,
// share a step until it ends.
pub fn commit(next: Workspace, gesture: Text? = none) {
  if next == @workspace { return }
  if gesture is none or gesture != @last_gesture { @history.record(@workspace) }
  adopt(next)
  @last_gesture = gesture
}

pub fn end_gesture() { @last_gesture = none }

pub fn undo() {
  var next = copy @workspace
  if @history.undo(edit next) { adopt(next) }
}

pub fn redo() {
  var next = copy @workspace
  if @history.redo(edit next) { adopt(next) }
}

// Takes in what another tab has saved, if this one hasn't heard of it yet.
pub fn catch_up() { @saved.read_again() }

fn adopt(next: Workspace) {
  known = copy @workspace
  catch_up()
  if @workspace != known {
    toasts.show(
      "Another tab had changed this robot, so your last change wasn't made.",
      kind: :warning,
    )
    return
  }

  if next.outline != @outline {
    @previous = @outline
    for line in @outline.lines { @past_ids.add(line.id) }
  }

  end_gesture()

  // A situation that changes is opened, so that Undo never does something out of sight.
  @chosen = next.first_changed_situation(@workspace) else @situation_index
  if next.situations != @situations { @chosen_value = none }
  save(next)
}

// After a failed save, the slot no longer takes in other tabs' work. Its `set` would erase that
// work, where `change` goes on failing. `change` also fails once storage has been cleared to make
// room, when there's nothing to erase.
fn save(next: Workspace) {
  stored = Storage.get(:local, storage_key)
  if not @saved.has_failed { @last_saved_text = stored }
  if stored is none { @saved.set(next) } else { @saved.change(it => it = copy next) }
  @is_overtaken = @saved.has_failed and stored is not none and stored != @last_saved_text
}

// Another tab has changed the workspace, and undoing here would erase its work.
fn forget_the_past() {
  @history.clear()
  end_gesture()
  @previous = none
  @chosen_value = none
}
