// A survey finds how one outline fares at each value of one sweep.
import ./expectation { breaks_any, earliest_break, judge_all, tests_any }
import ./outline { Outline }
import ./replay { replay }
import ./situation { Situation }
import ./sweep { variant }

// All that a survey's answer depends on.
pub data Question { situation: Situation, outline: Outline }

// Each value that has been tried is in one of these, in rising order.
pub data SweepResults {
  breaking: List<Int> = [],
  holding: List<Int> = [],
  untested: List<Int> = [],
}

// The values below `next` have been tried.
pub type Survey {
  pub readonly question: Question,
  next: Int,
  results: SweepResults = SweepResults {},
}
  claim every value: Int {
    @results.breaking.has(value) == (value < @next and breaks(@question, value))
  }
  claim every value: Int {
    @results.holding.has(value) == (value < @next and holds(@question, value))
  }
  claim every value: Int {
    @results.untested.has(value) == (value < @next and tests_nothing(@question, value))
  }
  claim is_rising(@results.breaking)
    and is_rising(@results.holding)
    and is_rising(@results.untested)

spec fn is_rising(values: [Int]) -> Bool {
  every i in 1..values.size { values[i - 1] < values[i] }
}

// A trial of a situation that's set up for the value is broken on just the same terms.
spec fn breaks(question: Question, value: Int) -> Bool {
  variant(question.situation, value) is some(by_hand)
    and breaks_any(by_hand.expectations, replay(question.outline.root(), by_hand).frames)
}

// Something was put to the test, and nothing broke.
spec fn holds(question: Question, value: Int) -> Bool {
  variant(question.situation, value) is some(by_hand)
    and tests_any(by_hand.expectations, replay(question.outline.root(), by_hand).frames)
    and not breaks(question, value)
}

spec fn tests_nothing(question: Question, value: Int) -> Bool {
  variant(question.situation, value) is some(by_hand)
    and not tests_any(by_hand.expectations, replay(question.outline.root(), by_hand).frames)
}

pub fn Survey.new(question: Question) -> Survey {
  Survey { question, next: question.situation.sweep?.from else 0 }
}

pub fn Survey.is_finished(self) -> Bool {
  sweep = @question.situation.sweep else return true
  @next > sweep.to
}

pub fn Survey.try_next_value(edit self) {
  situation = variant(@question.situation, @next) else return
  frames = replay(@question.outline.root(), situation).frames
  verdicts = judge_all(situation.expectations, frames)
  if earliest_break(verdicts) is not none {
    @results.breaking.push(@next)
  } else if verdicts.has(:met) {
    @results.holding.push(@next)
  } else {
    @results.untested.push(@next)
  }

  @next += 1
}

pub fn finished_survey(question: Question) -> Survey uses nothing {
  var survey = Survey(question)
  while not survey.is_finished() { survey.try_next_value() }
  survey
}

// Returns the one of these surveys that has answered this very question, if any has.
fn answer(surveys: [Survey], question: Question) -> read Survey? {
  surveys.first_where(it => it.question == question and it.is_finished())
}

// `newly` has the values that break now, and didn't with the earlier outline.
pub type Progress =
  | no_sweep
  | needs_expectation
  | checking(Question)
  | done(found: SweepResults, newly: List<Int>)

pub fn Progress.breaks(self) -> Bool { self is :done(found, _) and not found.breaking.is_empty() }

// Says where a situation's sweep stands, whatever the surveys are of. If it's still checking, this
// says which survey it needs next.
pub fn progress(
  surveys: [Survey],
  situation: Situation,
  outline: Outline,
  earlier: Outline?,
) -> Progress {
  claim (result == :no_sweep) == (situation.sweep is none)
  claim (result == :needs_expectation)
    == (situation.sweep is not none and situation.expectations.is_empty())
  claim if result is :checking(question) {
    not surveys.any(it => it.question == question and it.is_finished())
  }

  claim if result is :done(found, newly) {
    every value: Int {
      breaks_now = breaks(Question { situation, outline }, value)
      held_before = earlier is some(was) and not breaks(Question { situation, outline: was }, value)
      found.breaking.has(value) == breaks_now and newly.has(value) == (breaks_now and held_before)
    }
  }

  claim if result is :done(found, _) {
    every value: Int {
      found.holding.has(value) == holds(Question { situation, outline }, value)
        and found.untested.has(value) == tests_nothing(Question { situation, outline }, value)
    }
  }

  if situation.sweep is none { return :no_sweep }
  if situation.expectations.is_empty() { return :needs_expectation }
  now = Question { situation, outline }
  found = answer(surveys, now)?.results else return :checking(now)
  if earlier is some(was) and not found.breaking.is_empty() {
    before = Question { situation, outline: was }
    broke = answer(surveys, before)?.results.breaking else return :checking(before)
    return :done(found, found.breaking.filter(value => not broke.has(value)))
  }

  :done(found, [])
}
