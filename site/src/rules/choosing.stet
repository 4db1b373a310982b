// Finds the action that a walk through the outline has given control to.
import ./decide { Now, Visit, follows_rules, is_fair_try, resumed_children }
import ./outline { Node }
import ./record { Choice }

// The choice is a running action under this node, and no fallback passed over a live child to get
// to it.
pub spec fn has_right_of_way(node: Node, visit: Visit, choice: Choice) -> Bool {
  if visit.outcome != :running { return false }
  match node.step {
    :check(_) => false
    :act(action) => choice.id == node.id and choice.action == action
    :branch(branch) => any taken in 0..min(node.children.size, visit.children.size) {
      has_right_of_way(node.children[taken], visit.children[taken], choice)
        and if branch.flow == :fallback { visit.children[..taken].all(it => it.outcome == :failed) }
    }
  }
}

// Any action under this node that's running is the choice. So if there's no choice, none is
// running. What's in a branch that's out of time doesn't count.
pub spec fn runs_only(node: Node, visit: Visit, choice: Choice?) -> Bool {
  match node.step {
    :check(_) => true
    :act(action) => if visit.outcome == :running {
      choice is some(it) and it.id == node.id and it.action == action and it.since == visit.since
    }
    :branch(_) => visit.is_out_of_time
      or every i in 0..min(node.children.size, visit.children.size) {
        runs_only(node.children[i], visit.children[i], choice)
      }
  }
}

pub fn running_action(node: Node, visit: Visit, goal: Int) -> Choice? {
  proved require follows_rules(node, visit)
  claim if result is some(choice) {
    has_right_of_way(node, visit, choice) and choice.goal == goal
  }

  claim runs_only(node, visit, result)

  if visit.outcome != :running { return none }
  if node.step is :act(action) {
    return Choice { id: node.id, goal, action, since: visit.since }
  }

  child = try visit.children.last()
  running_action(node.children[visit.children.size - 1], child, goal)
}

proof fn nothing_runs_under(node: Node, visit: Visit, choice: Choice?) {
  about runs_only(node, visit, choice)

  require follows_rules(node, visit) and visit.outcome != :running

  claim runs_only(node, visit, choice)

  if visit.is_out_of_time { return }
  prove every i in 0..visit.children.size {
    runs_only(node.children[i], visit.children[i], choice)
  } by {
    nothing_runs_under(node.children[i], visit.children[i], choice)
  }
}

// The way to a choice goes only through lines that were tried in this very second.
pub proof fn choice_can_work(node: Node, last: Visit?, now: Now, visit: Visit, choice: Choice?) {
  require follows_rules(node, visit) and is_fair_try(node, last, now, visit)
  require now.ended != some(:running)
  claim if choice is some(chosen) and has_right_of_way(node, visit, chosen) {
    now.world.outlook(chosen.action, 0) == :running
  }

  if visit.children.last() is some(child) {
    at = visit.children.size - 1
    earlier = resumed_children(last)
    choice_can_work(node.children[at], earlier.get(at), now, child, choice)
  }
}
