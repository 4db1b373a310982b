// What a time limit promises, in an engineer's words. This is only for claims.
//
// A path leads down from the root to a line, by the position of each child on the way.
import ./decide { Now, Visit, follows_rules, is_fair_try, resumed_children }
import ./outline { Node }
import ./replay { Replay }
import ./steps { TimeLimit }

spec fn limit_at(node: Node, path: [Size]) -> TimeLimit? {
  if path.is_empty() {
    return if node.step is :branch(branch) { branch.limit } else { none }
  }

  if path[0] < node.children.size { limit_at(node.children[path[0]], path[1..]) } else { none }
}

spec fn visit_at(visit: Visit, path: [Size]) -> Visit? {
  if path.is_empty() { return visit }
  if path[0] < visit.children.size { visit_at(visit.children[path[0]], path[1..]) } else { none }
}

// The line is running, and so is every branch above it.
spec fn holds_control(visit: Visit, path: [Size]) -> Bool {
  visit.outcome == :running
    and (path.is_empty()
      or (path[0] < visit.children.size and holds_control(visit.children[path[0]], path[1..])))
}

spec fn holds_throughout(played: Replay, path: [Size], from: Int, until: Int) -> Bool {
  0 <= from <= until <= played.frames.size
    and every second in from..until { holds_control(played.frames[second].visit, path) }
}

// A branch never holds control for longer than its limit at a stretch.
pub proof fn no_branch_outstays_its_limit(played: Replay, path: [Size], from: Int, until: Int) {
  require holds_throughout(played, path, from, until)
  claim if limit_at(played.root, path) is some(limit) { until - from <= limit }

  if from < until {
    clock_keeps_running(played, path, from, until - 1)
    keeps_its_limit(played.root, played.frames[until - 1].visit, path)
  }
}

// A line is out of time only if it has a limit, and has just held control for all of that.
pub proof fn no_branch_is_hurried(played: Replay, path: [Size], second: Int) {
  require 0 <= second < played.frames.size
  claim if visit_at(played.frames[second].visit, path) is some(visit) and visit.is_out_of_time {
    limit_at(played.root, path) is some(limit)
      and holds_throughout(played, path, visit.second - limit, visit.second)
  }

  clock_is_true(played, path, second)
  keeps_its_limit(played.root, played.frames[second].visit, path)
}

// The rest is the proof.
proof fn keeps_its_limit(node: Node, visit: Visit, path: [Size]) {
  require follows_rules(node, visit)
  claim if visit_at(visit, path) is some(it) {
    is_due = limit_at(node, path) is some(limit) and it.second >= it.since + limit
    (if it.is_out_of_time { is_due }) and if holds_control(visit, path) { not is_due }
  }

  if not path.is_empty() and path[0] < visit.children.size {
    keeps_its_limit(node.children[path[0]], visit.children[path[0]], path[1..])
  }
}

proof fn clock_keeps_running(played: Replay, path: [Size], from: Int, second: Int) {
  require from <= second and holds_throughout(played, path, from, second + 1)
  claim visit_at(played.frames[second].visit, path) is some(it)
    and it.second == second
    and it.since <= from

  clock_is_true(played, path, second)
  frame = played.frames[second]
  now = frame.now(second)
  clock_ticks(played.root, played.frames.get(second - 1)?.visit, now, frame.visit, path)
  if from < second { clock_keeps_running(played, path, from, second - 1) }
}

proof fn clock_is_true(played: Replay, path: [Size], second: Int) {
  require 0 <= second < played.frames.size
  claim if visit_at(played.frames[second].visit, path) is some(it) {
    holds_throughout(played, path, it.since, it.second)
      and if holds_control(played.frames[second].visit, path) { it.second == second }
  }

  frame = played.frames[second]
  now = frame.now(second)
  clock_ticks(played.root, played.frames.get(second - 1)?.visit, now, frame.visit, path)
  if second > 0 { clock_is_true(played, path, second - 1) }
}

// A line's visit is either remembered, or is new and has the clock that the line had a second ago.
proof fn clock_ticks(node: Node, last: Visit?, now: Now, visit: Visit, path: [Size]) {
  require follows_rules(node, visit) and is_fair_try(node, last, now, visit)
  claim if holds_control(visit, path) { visit_at(visit, path) is not none }
  claim if visit_at(visit, path) is some(it) {
    earlier = if last is some(walk) { visit_at(walk, path) } else { none }
    has_held = last is some(walk) and holds_control(walk, path)
    (identical(earlier, some(it)) and not holds_control(visit, path))
      or (it.second == now.second
        and some(it.since) == if has_held { earlier?.since } else { some(now.second) })
  }

  if not path.is_empty() and path[0] < visit.children.size {
    at = path[0]
    resumed = resumed_children(last)
    if is_fair_try(node.children[at], resumed.get(at), now, visit.children[at]) {
      clock_ticks(node.children[at], resumed.get(at), now, visit.children[at], path[1..])
    }
  }
}
