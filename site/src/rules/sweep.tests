import json
import ./sample

const people = sample.workspace().situations[2]

fn swept(subject: Subject, from: Second, to: Second) -> Situation {
  Situation { ..people, sweep: Sweep { subject, from, to } }
}

fn stays(situation: Situation?) -> List<(Int, Int)> {
  (situation?.events else []).map(it => (Int(it.from), Int(it.until)))
}

test "a battery's variant differs only in that, and has no sweep" {
  expect variant(swept(:battery, 20, 50), 35) == Situation { ..people, battery: 35 }
  expect variant(swept(:battery, 20, 50), each(19, 51)) is none
  expect variant(people, 35) is none
}

test "an event keeps its length, cut off at the situation's end" {
  situation = swept(:event(1), 0, 90)
  expect stays(variant(situation, 21)) == [(15, 19), (21, 27)]
  expect stays(variant(situation, 87)) == [(15, 19), (87, 90)]
  expect stays(variant(Situation { ..situation, seconds: 60 }, 21)) == [(15, 19), (21, 27)]
  expect stays(variant(Situation { ..situation, seconds: 60 }, 70)) == [(15, 19), (70, 70)]
}

test "a range is refused if it's backward, oversized or out of bounds" {
  long = Situation { ..people, seconds: 240 }
  expect checked_sweep(long, :battery, 0, 100).size() == 101
  expect checked_sweep(long, :event(0), 140, 240).size() == 101
  expect checked_sweep(long, :battery, 7, 7).size() == 1
  expect checked_sweep(long, :battery, 8, 7) fails Refusal.backward
  expect checked_sweep(long, :event(0), 0, 101) fails Refusal.oversized
  expect checked_sweep(long, :battery, 50, 101) fails Refusal.out_of_bounds
  expect checked_sweep(long, :battery, -1, 5) fails Refusal.out_of_bounds
  expect checked_sweep(people, :event(0), 80, 91) fails Refusal.out_of_bounds
}

test "removing an event takes its own sweep, and leaves any other" {
  expect without_event(swept(:event(1), 0, 89), 0).sweep?.subject == some(:event(0))
  expect without_event(swept(:event(0), 0, 89), 1).sweep?.subject == some(:event(0))
  expect without_event(swept(:event(1), 0, 89), 1).sweep is none
  expect without_event(swept(:battery, 0, 89), 0).sweep?.subject == some(:battery)
}

test "a saved sweep is read back, unless it breaks a limit or has no event" {
  situation = swept(:event(1), 5, 89)
  saved = json.encode(situation)
  expect json.try_decode<Situation>(saved) == situation
  (good, bad) = each(
    (`"to":89`, `"to":4`),
    (`"to":89`, `"to":106`),
    (`{"event":1}`, `{"event":2}`),
    (`{"event":1},"from":5,"to":89`, `"battery","from":5,"to":101`),
  )
  expect json.try_decode<Situation>(saved.replace(good, bad)) is none
}
