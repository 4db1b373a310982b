// What a situation expects of the robot, and whether a replay lives up to it.
import json { Json }
import ./replay { Frame }
import ./situation { Trouble }
import ./steps { Chore }

pub type Totes = Int where 1 <= it <= 20, "must be from 1 to 20"
pub type Reserve = Int where 0 <= it <= 99, "must be from 0 to 99"
pub type Delay = Int where 0 <= it <= 60, "must be from 0 to 60"

// Each time the trouble begins, the chore has to work in that second or one of the next `seconds`.
pub data Response { chore: Chore, seconds: Delay, trouble: Trouble }

pub type Expectation = delivers(Totes) | battery_above(Reserve) | no_close_call | responds(Response)

pub Response is Json
pub Expectation is Json

pub type Verdict = met | not_tested | broken(second: Int)

pub fn Expectation.label(self) -> Text {
  match self {
    :delivers(totes) => "Delivers at least {totes}"
    :battery_above(percent) => "Battery stays above {percent}%"
    :no_close_call => "Never drives near a person"
    :responds(it) => "{it.chore.label} within {it.seconds} s of {it.trouble.label}"
  }
}

pub fn Verdict.broken_at(self) -> Int? {
  if self is :broken(second) { second } else { none }
}

pub fn earliest_break(verdicts: [Verdict]) -> Int? {
  claim if result is some(second) { verdicts.has(:broken(second)) }
  claim every verdict in verdicts {
    if verdict is :broken(second) { result is some(earliest) and earliest <= second }
  }

  verdicts.filter_map(verdict => verdict.broken_at()).min()
}

// The replay breaks the expectation at this second, though perhaps not for the first time.
spec fn is_broken_at(expectation: Expectation, frames: [Frame], second: Int) -> Bool {
  frame = frames.get(second) else return false
  match expectation {
    :delivers(totes) => second == frames.size - 1 and frame.world.robot.delivered < totes
    :battery_above(percent) => frame.world.robot.battery <= percent
    :no_close_call => frame.is_working
      and frame.choice?.action is some(:drive(_, _))
      and frame.world.troubles.has(:person_nearby)
    :responds(response) => begins_at(response.trouble, frames, second - response.seconds)
      and not is_answered(response, frames, second - response.seconds)
  }
}

spec fn begins_at(trouble: Trouble, frames: [Frame], second: Int) -> Bool {
  0 <= second < frames.size
    and frames[second].world.troubles.has(trouble)
    and (second == 0 or not frames[second - 1].world.troubles.has(trouble))
}

spec fn is_answered(response: Response, frames: [Frame], start: Int) -> Bool {
  any second, frame in frames {
    start <= second <= start + response.seconds
      and frame.is_working
      and frame.choice?.action is some(:chore(chore, _))
      and chore == response.chore
  }
}

spec fn is_tested(expectation: Expectation, frames: [Frame]) -> Bool {
  :responds(response) = expectation else return true
  any start in 0..frames.size { is_judged(response, frames, start) }
}

// A wait began at this second, and was answered or has its deadline within the replay.
spec fn is_judged(response: Response, frames: [Frame], start: Int) -> Bool {
  begins_at(response.trouble, frames, start)
    and (is_answered(response, frames, start) or start + response.seconds < frames.size)
}

spec fn is_true_verdict(verdict: Verdict, expectation: Expectation, frames: [Frame]) -> Bool {
  (if verdict is :broken(second) { is_broken_at(expectation, frames, second) })
    and (every second in 0..(verdict.broken_at() else frames.size) {
      not is_broken_at(expectation, frames, second)
    })
    and (verdict != :not_tested) == is_tested(expectation, frames)
}

pub spec fn are_true_verdicts(
  verdicts: [Verdict],
  expectations: [Expectation],
  frames: [Frame],
) -> Bool {
  verdicts.size == expectations.size
    and every i, expected in expectations { is_true_verdict(verdicts[i], expected, frames) }
}

pub spec fn breaks_any(expectations: [Expectation], frames: [Frame]) -> Bool {
  any expected in expectations {
    any second in 0..frames.size { is_broken_at(expected, frames, second) }
  }
}

pub spec fn tests_any(expectations: [Expectation], frames: [Frame]) -> Bool {
  any expected in expectations { is_tested(expected, frames) }
}

pub fn judge_all(expectations: [Expectation], frames: [Frame]) -> List<Verdict> {
  claim are_true_verdicts(result, expectations, frames)
  claim (earliest_break(result) is not none) == breaks_any(expectations, frames)

  expectations.map(expected => expected.judge(frames))
}

fn Expectation.judge(self, frames: [Frame]) -> Verdict {
  claim is_true_verdict(result, self, frames)

  breach: Int? = match self {
    :delivers(totes) => if frames.last() is some(last) and last.world.robot.delivered < totes {
      frames.size - 1
    } else {
      none
    }
    :battery_above(percent) => frames.find_where(frame => frame.world.robot.battery <= percent)
    :no_close_call => frames.find_where(frame => frame.is_close_call())
    :responds(response) => return response.judge(frames)
  }

  if breach is some(second) { :broken(second) } else { :met }
}

fn Response.judge(self, frames: [Frame]) -> Verdict {
  claim is_true_verdict(result, :responds(self), frames)

  var verdict = Verdict.not_tested
  for start, frame in frames {
    invariant verdict is not :broken(_)
    invariant (verdict == :met) == any at in 0..start { is_judged(self, frames, at) }
    invariant every at in 0..start {
      if is_judged(self, frames, at) { is_answered(self, frames, at) }
    }

    was_there = start > 0 and frames[start - 1].world.troubles.has(@trouble)
    if was_there or not frame.world.troubles.has(@trouble) { continue }

    deadline = start + @seconds
    if frames[start..min(deadline + 1, frames.size)].any(it => is_doing(it, @chore)) {
      verdict = :met
    } else if deadline < frames.size {
      return :broken(deadline)
    }
  }

  verdict
}

fn is_doing(frame: Frame, chore: Chore) -> Bool {
  frame.is_working and frame.choice?.action is some(:chore(chosen, _)) and chosen == chore
}
