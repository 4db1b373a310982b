// A limit that never runs out changes no record. This is only that claim and its proof.
import ./account { is_history, takes_down }
import ./choosing { has_right_of_way, runs_only }
import ./decide { Now, Visit, follows_rules, is_fair_try, resumed_children }
import ./outline { Node }
import ./record { Choice, Run }
import ./replay { Frame, Replay, replay }
import ./situation { Situation }
import ./steps { Branch }

// `plain` is the same tree as `node`, less any limits that haven't run out in this visit to `node`.
spec fn lacks_only_unused_limits(plain: Node, node: Node, visit: Visit?) -> Bool {
  lacks_its_limit =
    node.step is :branch(branch) and plain.step == :branch(Branch { ..branch, limit: none })
  plain.id == node.id
    and (plain.step == node.step or (lacks_its_limit and visit?.is_out_of_time != some(true)))
    and plain.children.size == node.children.size
    and every i in 0..node.children.size {
      lacks_only_unused_limits(plain.children[i], node.children[i], visit?.children.get(i))
    }
}

pub proof fn unused_limits_change_nothing(plain: Node, node: Node, situation: Situation) {
  (free, timed) = (replay(plain, situation), replay(node, situation))

  require every frame in timed.frames { lacks_only_unused_limits(plain, node, frame.visit) }

  claim identical(free.record, timed.record)

  runs_alike(free, timed, free.frames.size, free.record.runs, timed.record.runs)
}

// The rest is the proof. After any number of seconds, the two replays have the same runs so far.
proof fn runs_alike(
  free: Replay,
  timed: Replay,
  seconds: Int,
  free_runs: [Run],
  timed_runs: [Run],
) {
  require 0 <= seconds <= free.frames.size == timed.frames.size
  require every at, frame in timed.frames {
    lacks_only_unused_limits(free.root, timed.root, frame.visit)
      and identical(frame.world.troubles, free.frames[at].world.troubles)
      and if at == 0 { frame.world.robot == free.frames[at].world.robot }
  }

  require is_history(free_runs, free.frames[..seconds])
    and is_history(timed_runs, timed.frames[..seconds])
  claim identical(free_runs, timed_runs) and is_up_to(free_runs, timed.frames[..seconds])
  claim seconds == 0 or identical(free.frames[seconds - 1], timed.frames[seconds - 1])

  if seconds == 0 { return }
  at = seconds - 1
  (a, b) = (free.frames[at], timed.frames[at])
  prove every x: List<Run> {
    every y: List<Run> {
      if is_history(x, free.frames[..at])
          and takes_down(a, at, x, free_runs)
          and is_history(y, timed.frames[..at])
          and takes_down(b, at, y, timed_runs) {
        identical(free_runs, timed_runs)
          and is_up_to(free_runs, timed.frames[..seconds])
          and identical(a, b)
      }
    }
  } by {
    runs_alike(free, timed, at, x, y)
    begins_alike(free, timed, at, x, free_runs, timed_runs)
    decides_alike(free, timed, at)
    records_alike(x, free_runs, timed_runs, a, b, timed.frames[..at])
  }
}

// No run goes past these frames, and just the one that worked in the last of them is unfinished.
spec fn is_up_to(runs: [Run], frames: [Frame]) -> Bool {
  every run in runs {
    run.from < run.until <= frames.size
      and (run.ending == :unfinished) == (run.until == frames.size)
      and if run.ending == :unfinished { frames.last()?.choice == run.choice }
  }
}

// After the same past, a second begins in the same world.
proof fn begins_alike(
  free: Replay,
  timed: Replay,
  at: Int,
  before: [Run],
  free_runs: [Run],
  timed_runs: [Run],
) {
  require 0 <= at < free.frames.size == timed.frames.size

  (a, b) = (free.frames[at], timed.frames[at])

  require identical(a.world.troubles, b.world.troubles)
  require if at == 0 {
    a.world.robot == b.world.robot
  } else {
    identical(free.frames[at - 1], timed.frames[at - 1])
  }

  require is_up_to(before, timed.frames[..at])
  require takes_down(a, at, before, free_runs) and takes_down(b, at, before, timed_runs)

  claim a.ended == b.ended and identical(a.world, b.world)
}

// A second that's decided in the same way is recorded in the same way.
proof fn records_alike(
  before: [Run],
  free_runs: [Run],
  timed_runs: [Run],
  a: Frame,
  b: Frame,
  frames: [Frame],
) {
  require is_up_to(before, frames)
  require identical(a, Frame { ..b, is_working: a.is_working })
  require takes_down(a, frames.size, before, free_runs)
    and takes_down(b, frames.size, before, timed_runs)
  claim identical(free_runs, timed_runs) and identical(a, b) and is_up_to(free_runs, frames + [b])

  prove every i in 0..before.size { identical(free_runs[i], timed_runs[i]) }
}

// Two replays that come to a second in the same state decide it in the same way.
proof fn decides_alike(free: Replay, timed: Replay, second: Int) {
  require 0 <= second < min(free.frames.size, timed.frames.size)

  (a, b) = (free.frames[second], timed.frames[second])

  require lacks_only_unused_limits(free.root, timed.root, b.visit)

  last = timed.frames.get(second - 1)?.visit
  is_same = identical(a.world, b.world)
    and a.ended == b.ended
    and identical(free.frames.get(second - 1)?.visit, last)
  claim if is_same {
    identical(a.visit, b.visit) and identical(a.choice, b.choice)
  }

  if not is_same { return }
  walks_alike(free.root, timed.root, last, b.now(second), a.visit, b.visit)
  if a.choice is not none or b.choice is not none {
    chooses_alike(free.root, timed.root, b.visit, a.choice, b.choice)
  }
}

proof fn walks_alike(plain: Node, node: Node, last: Visit?, now: Now, walk: Visit, visit: Visit) {
  require lacks_only_unused_limits(plain, node, visit)
  require follows_rules(plain, walk) and is_fair_try(plain, last, now, walk)
  require follows_rules(node, visit) and is_fair_try(node, last, now, visit)
  claim identical(walk, visit)

  earlier = resumed_children(last)
  prove every i in 0..min(walk.children.size, visit.children.size) {
    identical(walk.children[i], visit.children[i])
  } by {
    if is_fair_try(plain.children[i], earlier.get(i), now, walk.children[i])
        and is_fair_try(node.children[i], earlier.get(i), now, visit.children[i]) {
      walks_alike(
        plain.children[i],
        node.children[i],
        earlier.get(i),
        now,
        walk.children[i],
        visit.children[i],
      )
    }
  }
}

proof fn chooses_alike(plain: Node, node: Node, visit: Visit, free: Choice?, timed: Choice?) {
  require lacks_only_unused_limits(plain, node, visit) and follows_rules(node, visit)
  require runs_only(plain, visit, free) and runs_only(node, visit, timed)
  require (free is some(a) and has_right_of_way(plain, visit, a))
    or (timed is some(b) and has_right_of_way(node, visit, b))
  claim free is some(a) and timed is some(b) and identical(a, Choice { ..b, goal: a.goal })

  if node.step is :branch(_) {
    at = visit.children.size - 1
    chooses_alike(plain.children[at], node.children[at], visit.children[at], free, timed)
  }
}
