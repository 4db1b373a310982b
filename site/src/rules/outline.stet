// The outline, which is saved and edited as a flat list of lines, and run as a tree.
import json { Json }
import extra/viewers/nesting
import ./steps { Branch, Step }

pub const max_lines = 100

// The top lines are the robot's goals. They hang from a root that has no line of its own.
pub const root_id = 0
const root_branch = Branch { flow: :fallback, name: "Goals", rechecks: true }

pub data Line { key id: Int, parent: Int, step: Step }
pub data Node { id: Int, step: Step, children: List<Node> = [] }

// Lines that have the same parent are tried in the order in which they're listed.
pub type Outline { pub readonly lines: List<Line> } where is_a_tree(lines), "must be a tree"

pub Line is Json
pub Outline is Json

fn is_a_tree(lines: [Line]) -> Bool {
  by_id = Map.of(lines, line => (line.id, line))
  if lines.size > max_lines or by_id.size < lines.size or by_id.has(root_id) { return false }
  lines.all(line => hangs_from_root(line, by_id))
}

fn hangs_from_root(line: Line, by_id: Map<Int, Line>) -> Bool {
  var parent = line.parent
  for _ in 0..by_id.size {
    if parent == root_id { return true }
    above = by_id.get(parent) else return false
    if above.step is not :branch(_) { return false }
    parent = above.parent
  }

  false
}

// Builds an outline from nested goals. Their own ids are ignored, and the lines count from 1.
pub fn Outline.new(goals: [Node]) -> Outline {
  var lines = List<Line>()
  add_lines(edit lines, goals, root_id)
  Outline { lines }
}

fn add_lines(edit lines: List<Line>, nodes: [Node], parent: Int) {
  for node in nodes {
    id = lines.size + 1
    lines.push(Line { id, parent, step: node.step })
    add_lines(edit lines, node.children, id)
  }
}

pub fn Outline.root(self) -> Node {
  claim result.id == root_id and mirrors(@lines, root_id, result.children)
  claim result.step is :branch(goals) and goals.flow == :fallback and goals.rechecks

  Node { id: root_id, step: :branch(root_branch), children: @nodes_under(root_id) }
}

// The nodes are just the lines that have this parent, in the same order, and so on downward.
pub spec fn mirrors(lines: [Line], parent: Int, nodes: [Node]) -> Bool {
  under = lines.filter(line => line.parent == parent)
  nodes.size == under.size and every i, node in nodes {
    node.id == under[i].id and node.step == under[i].step and mirrors(lines, node.id, node.children)
  }
}

fn Outline.nodes_under(self, parent: Int) -> List<Node> {
  claim mirrors(@lines, parent, result)

  @children(parent)
    .map(line => Node { id: line.id, step: line.step, children: @nodes_under(line.id) })
}

pub fn Outline.children(self, parent: Int) -> List<Line> {
  @lines.filter(line => line.parent == parent)
}

pub fn Outline.goals(self) -> List<Line> { @children(root_id) }

pub fn Outline.line(self, id: Int) -> Line? { @lines.first_where(line => line.id == id) }

pub fn Outline.label(self, id: Int) -> Text {
  line = @line(id) else return root_branch.name
  line.step.label()
}

// Returns the ids from a line's goal down to the line itself, or none of them if it isn't there.
pub fn Outline.path_to(self, id: Int) -> List<Int> {
  line = @line(id) else return []
  @path_to(line.parent) + [id]
}

// Returns a line and all that it holds, in reading order. For the root, that's every line.
pub fn Outline.lines_from(self, id: Int) -> List<Line> {
  @lines.filter(line => line.id == id) + @children(id).flat_map(child => @lines_from(child.id))
}

fn Outline.set_lines(edit self, take lines: List<Line>) {
  // allow(slow-guard): An edit is a person's doing, and an outline has at most a hundred lines.
  self = Outline { lines }
}

pub fn Outline.is_full(self) -> Bool { @lines.size >= max_lines }

// Adds a line at the end of `anchor` if that's a branch, and otherwise just after it. With no such
// line, it's the last goal. Returns the new line's id, or none if the outline is full.
//
// Two outlines are compared by their ids, so pass those of any earlier outlines as `past_ids`.
pub fn Outline.add(edit self, step: Step, anchor: Int, past_ids: Set<Int> = Set()) -> Int? {
  claim (result is none) == ((old @lines).size >= max_lines)
  claim if result is some(added) {
    not past_ids.has(added) and (old @lines).all(line => line.id != added)
  }

  claim if result is some(added) { @lines.any(line => line.id == added and line.step == step) }

  if @is_full() { return none }
  id = unused_id(@lines.map(line => line.id) + past_ids.keys())
  var lines = @lines
  match lines.find_where(line => line.id == anchor) {
    none => lines.push(Line { id, parent: root_id, step })
    some(at) if lines[at].step is :branch(_) => lines.push(Line { id, parent: anchor, step })
    some(at) => lines.insert(at + 1, Line { id, parent: lines[at].parent, step })
  }

  @set_lines(lines)
  id
}

// Ids count upward. A file can have the highest that there is, and then a gap is used.
fn unused_id(used: [Int]) -> Int {
  claim not used.has(result)

  highest: Int = max(used.max() else root_id, root_id)
  if highest < Int.max_value() { return highest + 1 }
  var id = root_id + 1
  while used.has(id) { id += 1 }
  id
}

pub fn Outline.remove(edit self, id: Int) {
  @set_lines(@lines.filter(line => not @path_to(line.id).has(id)))
}

// A line that holds others has to stay a branch.
pub fn Outline.rewrite(edit self, id: Int, step: Step) {
  if step is not :branch(_) and not @children(id).is_empty() { return }
  @set_lines(@lines.map(line => if line.id == id { Line { ..line, step } } else { line }))
}

// Moves a line, with all that it holds, into `parent`, just before the line `before` or last. A
// move into itself, or into something that isn't a branch, does nothing.
pub fn Outline.move(edit self, id: Int, parent: Int, before: Int?) {
  if parent != root_id and @line(parent)?.step is not some(:branch(_)) { return }
  move = nesting.Move { id: "{id}", parent: parent_key(parent), before: before.map(it => "{it}") }
  var lines = @lines
  _ = move.apply(
    edit lines,
    line => "{line.id}",
    line => parent_key(line.parent),
    (line, _) => Line { ..line, parent },
  )
  @set_lines(lines)
}

// The tree widgets name lines by text, and have no root.
pub fn parent_key(parent: Int) -> Text? {
  if parent == root_id { none } else { "{parent}" }
}

// Returns the outline as indented text.
pub fn Outline.text(self) -> Text {
  var text = ""
  for line in @lines_from(root_id) {
    text.add("  ".repeat(@path_to(line.parent).size) + line.step.label())
    if line.step is :branch(branch) {
      limit = branch.limit_label().map(label => ", {label}") else ""
      text.add(" ({branch.manner()}{limit})")
    }

    text.add("\n")
  }

  text
}
