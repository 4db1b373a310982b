// What a person does to the outline. Each edit ends by showing the first decision that it changed.
import extra/tree_view/movable
import extra/viewers/trees
import ../rules/outline { Line, Outline, parent_key, root_id }
import ../rules/steps { Step }
import ../rules/trial { Trial }
import ../rules/workspace { Workspace }
import ./baseline
import ./bench
import ./following
import ./playback
import ./replays
import ./stage

var selected_id: Int? = none

pub live selected = bench.outline.line(@selected_id else root_id)

// The outline, in the form that the tree widget draws and moves.
pub live tree = trees.from_records(bench.outline.lines, tree_item, line => parent_key(line.parent))

fn tree_item(line: Line) -> trees.Item {
  is_branch = line.step is :branch(_)
  trees.Item { id: "{line.id}", label: line.step.label(), is_branch, starts_open: true }
}

pub fn id_of(key: Str) -> Int {
  key.to_int() else panic("the tree's ids are the lines' numbers")
}

pub fn select(id: Int?) { @selected_id = id }

pub fn add(step: Step, anchor: Int) {
  var outline = copy bench.outline
  id = outline.add(step, anchor, past_ids: baseline.past_ids) else return
  set_outline(outline)
  select(id)
}

pub fn rewrite(id: Int, step: Step) { change_outline(outline => outline.rewrite(id, step)) }

pub fn remove(id: Int) {
  change_outline(outline => outline.remove(id))
  select(none)
}

pub fn move(change: movable.Move) {
  parent = change.parent.map(key => id_of(key)) else root_id
  before = change.before.map(key => id_of(key))
  change_outline(outline => outline.move(id_of(change.id), parent, before))
}

pub fn can_nudge(id: Int, step: movable.Step) -> Bool {
  movable.move_by(@tree, "{id}", step) is not none
}

pub fn nudge(id: Int, step: movable.Step) { move(movable.move_by(@tree, "{id}", step) else return) }

fn change_outline(make_change: fn(edit Outline)) {
  var outline = copy bench.outline
  make_change(edit outline)
  set_outline(outline)
}

pub fn set_outline(outline: Outline) {
  pinpointing(() => bench.commit(Workspace { ..bench.workspace, outline }))
}

pub fn undo() { pinpointing(() => bench.undo()) }

pub fn redo() { pinpointing(() => bench.redo()) }

fn pinpointing(make_change: fn()) {
  (before, trials) = (copy bench.workspace, copy replays.trials)
  make_change()
  if bench.outline == before.outline { return }
  if stage.variant is none and bench.situations == before.situations {
    open_changed_situation(trials)
  }

  if stage.change is some(change) { playback.go_to(change.second) }
  following.start()
}

// This goes by the trials from just before the edit, since the report may be about a pinned
// outline.
fn open_changed_situation(earlier: [Trial]) {
  open = stage.situation_index
  if stage.trial.change_from(earlier[open]) is not none { return }
  for index, trial in replays.trials {
    change = trial.change_from(earlier[index]) else continue
    stage.choose_situation(index)
    playback.go_to(change.second)
    return
  }
}
