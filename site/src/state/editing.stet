// What a person does to the outline. Each edit ends by showing the first decision that it changed.
import extra/tree_view/movable
import extra/viewers/trees
import ../rules/outline { Line, Outline, parent_key, root_id }
import ../rules/workspace { Workspace }
import ./bench
import ./playback

// The outline, in the form that the tree widget draws and moves.
pub live tree = trees.from_records(bench.outline.lines, tree_item, line => parent_key(line.parent))

fn tree_item(line: Line) -> trees.Item {
  is_branch = line.step is :branch(_)
  trees.Item { id: "{line.id}", label: line.step.label(), is_branch, starts_open: true }
}

fn id_of(key: Str) -> Int {
  key.to_int() else panic("the tree's ids are the lines' numbers")
}

pub fn move(change: movable.Move) {
  var outline = copy bench.outline
  parent = change.parent.map(key => id_of(key)) else root_id
  outline.move(id_of(change.id), parent, change.before.map(key => id_of(key)))
  set_outline(outline)
}

pub fn can_nudge(key: Str, step: movable.Step) -> Bool {
  movable.move_by(@tree, key, step) is not none
}

pub fn nudge(key: Str, step: movable.Step) { move(movable.move_by(@tree, key, step) else return) }

pub fn set_outline(outline: Outline) {
  pinpointing(() => bench.commit(Workspace { ..bench.workspace, outline }))
}

pub fn undo() { pinpointing(() => bench.undo()) }

pub fn redo() { pinpointing(() => bench.redo()) }

fn pinpointing(make_change: fn()) {
  before = copy bench.outline
  make_change()
  if bench.outline != before and bench.change is some(change) { playback.go_to(change.second) }
}
