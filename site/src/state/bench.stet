// The workspace, and the only three ways that this tab changes it: `commit`, `undo` and `redo`.
import extra/undo
import ../rules/workspace { Workspace }
import ./baseline
import ./saving
import ./stage

var history = undo.History<Workspace>.new(max_steps: 200)
var last_gesture: Text? = none

pub live workspace = saving.workspace
pub live outline = @workspace.outline
pub live situations = @workspace.situations

pub live can_undo = @history.can_undo()
pub live can_redo = @history.can_redo()

// Makes a change as one step that can be undone. The changes of one `gesture`, such as a drag,
// share a step until it ends.
pub fn commit(next: Workspace, gesture: Text? = none) {
  if next == @workspace { return }
  if gesture is none or gesture != @last_gesture { @history.record(@workspace) }
  adopt(next)
  @last_gesture = gesture
}

pub fn end_gesture() { @last_gesture = none }

pub fn undo() {
  var next = copy @workspace
  if not @history.undo(edit next) { return }
  adopt(next)
  end_gesture()
}

pub fn redo() {
  var next = copy @workspace
  if not @history.redo(edit next) { return }
  adopt(next)
  end_gesture()
}

// Saving is what changes `workspace`, so it comes after those that compare the two.
fn adopt(next: Workspace) {
  if not saving.is_up_to_date() { return }
  baseline.before_change(next)
  stage.before_change(next)
  saving.save(next)
}

// Another tab has changed the workspace, and undoing here would erase its work.
pub fn forget_the_past() {
  @history.clear()
  end_gesture()
  baseline.forget_previous()
  stage.leave_variant()
}
