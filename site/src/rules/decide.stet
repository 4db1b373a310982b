// One second's walk through the outline. The walk is kept as a tree of visits, which the page shows
// and which is all that the next second remembers.
import ./outline { Node }
import ./robot { Outcome, World }
import ./steps { Action, Branch, Flow }

// What came of trying a line.
// - `second` is when it was last tried. A branch that doesn't recheck keeps its earlier children's
//   visits, so those can be from an earlier second.
// - `since` is when it began, for a line that has been running ever since.
// - `attempt` counts a retry's tries.
// - `is_out_of_time` marks a branch that failed only because it was due. Its children's visits are
//   as they were tried, so one may be running, but nothing in it holds control.
// - `children` has a visit for each child that was tried, in the outline's order.
pub data Visit {
  id: Int,
  outcome: Outcome,
  second: Int,
  since: Int,
  attempt: Int = 1,
  is_out_of_time: Bool = false,
  children: List<Visit> = [],
}

// `ended` is how the action that was running has just ended, if it has.
pub data Now { second: Int, world: World, ended: Outcome? = none }

// The visit is to this node, and it and every visit under it tried their children by the rules.
// This is about their order, and `is_fair_try` says that their outcomes are true.
pub spec fn follows_rules(node: Node, visit: Visit) -> Bool {
  visit.id == node.id
    and visit.children.size <= node.children.size
    and (if node.step is :branch(branch) {
      keeps_order(branch, node.children.size, visit)
    } else {
      visit.children.is_empty() and visit.attempt == 1 and not visit.is_out_of_time
    })
    and every i in 0..visit.children.size { follows_rules(node.children[i], visit.children[i]) }
}

spec fn keeps_order(branch: Branch, child_count: Int, visit: Visit) -> Bool {
  tried = visit.children
  is_fresh = if branch.rechecks and branch.flow != :retry {
    tried.all(it => it.second == visit.second)
  } else {
    true
  }

  is_in_order = if branch.flow == :fallback {
    // A later child is tried only when every earlier one has failed. The fallback doesn't give up
    // while it has a child left to try, unless it's out of time.
    (every i in 0..tried.size - 1 { tried[i].outcome == :failed })
      and (visit.outcome == :failed)
        == (visit.is_out_of_time
          or (tried.size == child_count and tried.all(it => it.outcome == :failed)))
  } else {
    (every i in 0..tried.size - 1 { tried[i].outcome == :succeeded })
      and (visit.outcome == :succeeded)
        == (tried.size == child_count and tried.all(it => it.outcome == :succeeded))
  }

  // A branch would go on just while a child is running, or while it's a retry with a try left. Then
  // it holds control until it's due, and fails once it is.
  final = tried.last()?.outcome
  will_retry = branch.flow == :retry and final == some(:failed) and visit.attempt < branch.tries
  would_go_on = final == some(:running) or will_retry
  is_due = branch.limit is some(limit) and visit.second >= visit.since + limit
  is_fresh
    and is_in_order
    and (tried.size == child_count or (final is some(outcome) and outcome != moves_on(branch.flow)))
    and (visit.outcome == :running) == (would_go_on and not is_due)
    and visit.is_out_of_time == (would_go_on and is_due)
    and if visit.is_out_of_time { visit.outcome == :failed }
}

// The visit says what really came of trying this node now, when `last` was its visit a second ago.
// A line carries on if it was running then, and otherwise starts afresh.
pub spec fn is_fair_try(node: Node, last: Visit?, now: Now, visit: Visit) -> Bool {
  resumed = if last?.outcome == some(:running) { last } else { none }
  is_true = match node.step {
    :check(condition) => visit.outcome
      == if now.world.meets(condition) { Outcome.succeeded } else { Outcome.failed }
    :act(_) if resumed is not none and now.ended is not none => now.ended == visit.outcome
    :act(action) => visit.outcome == now.world.outlook(action, 0)
    :branch(branch) => {
      earlier = resumed_children(last)
      kept = remembered(branch, earlier)
      is_next_try = earlier.last()?.outcome != some(:running)
      visit.attempt == (resumed?.attempt else 0) + (if is_next_try { 1 } else { 0 })
        and visit.children.size <= node.children.size
        and (kept == 0 or kept < visit.children.size)
        and (every i in 0..kept { identical(visit.children[i], earlier[i]) })
        and every i in kept..visit.children.size {
          is_fair_try(node.children[i], earlier.get(i), now, visit.children[i])
        }
    }
  }

  is_true and visit.second == now.second and visit.since == (resumed?.since else now.second)
}

// The visits that a branch carries on from: those of a second ago if it was running, or else none.
pub spec fn resumed_children(last: Visit?) -> [Visit] {
  if last?.outcome == some(:running) { last?.children else [] } else { [] }
}

// How many of its children a branch doesn't try again: those before the one that was running,
// unless it rechecks.
spec fn remembered(branch: Branch, earlier: [Visit]) -> Int {
  carries_on = not branch.rechecks or branch.flow == :retry
  if carries_on and earlier.last()?.outcome == some(:running) { earlier.size - 1 } else { 0 }
}

// Tries a node. `last` is the visit that it had a second ago, if it had one.
pub fn try_node(node: Node, last: read Visit?, now: Now) -> Visit {
  proved require if last is some(earlier) { follows_rules(node, earlier) }
  claim follows_rules(node, result) and result.second == now.second
  claim is_fair_try(node, last, now, result)

  var visit = Visit { id: node.id, outcome: :running, second: now.second, since: now.second }
  resumed = if last is some(earlier) and earlier.outcome == :running { last } else { none }
  if resumed is some(earlier) { visit.since = earlier.since }

  match node.step {
    :check(condition) => visit.outcome = if now.world.meets(condition) {
      :succeeded
    } else {
      :failed
    }
    :act(action) => visit.outcome = action_outcome(action, resumed is not none, now)
    :branch(branch) => {
      visit.attempt = attempt_number(resumed)
      visit.children = try_children(node.children, branch, resumed?.children else [], now)
      visit.outcome = branch_outcome(branch, visit)
      if visit.outcome == :running and due_at(branch, visit) is some(due) and now.second >= due {
        visit.outcome = :failed
        visit.is_out_of_time = true
      }
    }
  }

  visit
}

fn action_outcome(action: Action, is_resumed: Bool, now: Now) -> Outcome {
  if is_resumed and now.ended is some(outcome) { outcome } else { now.world.outlook(action, 0) }
}

// The outcome of a child that sends its branch on to the next one.
pub fn moves_on(flow: Flow) -> Outcome {
  if flow == :fallback { :failed } else { :succeeded }
}

fn try_children(nodes: [Node], branch: Branch, last: [Visit], now: Now) -> List<Visit> {
  proved require last.size <= nodes.size
  proved require every i in 0..last.size { follows_rules(nodes[i], last[i]) }
  proved require every i in 0..last.size - 1 { last[i].outcome == moves_on(branch.flow) }
  claim result.size <= nodes.size
  claim every i in 0..result.size { follows_rules(nodes[i], result[i]) }
  claim every i in 0..result.size - 1 { result[i].outcome == moves_on(branch.flow) }
  claim result.size == nodes.size
    or (result.last() is some(final) and final.outcome != moves_on(branch.flow))
  claim if branch.starts_over() { result.all(it => it.second == now.second) }
  spec kept = remembered(branch, last)
  claim (kept == 0 or kept < result.size) and every i in 0..kept { identical(result[i], last[i]) }
  claim every i in kept..result.size { is_fair_try(nodes[i], last.get(i), now, result[i]) }

  first = if branch.starts_over() or not ends_running(last) { 0 } else { last.size - 1 }
  var visits: List<Visit> = last[..first]
  for at in first..nodes.size {
    visits.push(try_node(nodes[at], last.get(at), now))
    if visits[at].outcome != moves_on(branch.flow) { break }
  }

  visits
}

fn ends_running(visits: [Visit]) -> Bool { visits.last()?.outcome == some(:running) }

// A branch runs with no running child only if it's a retry that's between two tries.
fn attempt_number(resumed: read Visit?) -> Int {
  earlier = resumed else return 1
  if ends_running(earlier.children) { earlier.attempt } else { earlier.attempt + 1 }
}

// A retry that has tries left holds control for the rest of this second, and tries again in the
// next.
fn branch_outcome(branch: Branch, visit: Visit) -> Outcome {
  outcome = visit.children.last()?.outcome else moves_on(branch.flow)
  if outcome == :failed and has_tries_left(branch, visit) { :running } else { outcome }
}

pub fn has_tries_left(branch: Branch, visit: Visit) -> Bool {
  branch.flow == :retry and visit.attempt < branch.tries
}

pub fn due_at(branch: Branch, visit: Visit) -> Int? { visit.since + try branch.limit }

// This line, or one that it tried, ran out of time at this second.
pub spec fn has_run_out(visit: Visit, second: Int) -> Bool {
  visit.second == second
    and (visit.is_out_of_time or any child in visit.children { has_run_out(child, second) })
}

// Returns the ids of the branches that ran out of time at this second, from the innermost outward.
pub fn Visit.out_of_time_at(self, second: Int) -> List<Int> {
  claim result.is_empty() == not has_run_out(self, second)

  if @second != second { return [] }
  inner = @children.flat_map(child => child.out_of_time_at(second))
  if @is_out_of_time { inner + [@id] } else { inner }
}

// Returns the ids of the lines that hold control, from a goal downward.
pub fn Visit.control(self) -> List<Int> {
  child = @children.last() else return []
  if child.outcome == :running { [child.id] + child.control() } else { [] }
}

pub fn Visit.find(self, id: Int) -> Visit? {
  if @id == id { return self }
  for child in @children {
    if child.find(id) is some(found) { return found }
  }

  none
}
