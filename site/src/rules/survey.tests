import random
import ./drawn { drawn_expectations, drawn_outline, drawn_situation }
import ./expectation { Expectation }
import ./sample { Experiment }
import ./situation { Event }
import ./sweep { Subject, Sweep }
import ./sweep_wording { describe_values }
import ./trial { Trial }

const original = sample.workspace()

const low_battery = Situation {
  ..original.situations[0],
  sweep: Sweep { subject: :battery, from: 20, to: 50 },
}

// Answers each question as it's asked, as the page does. Returns the newly breaking values too.
fn results_of(
  situation: Situation,
  outline: Outline,
  earlier: Outline? = none,
) -> (SweepResults, List<Int>) {
  var surveys = List<Survey>()
  loop {
    match progress(surveys, situation, outline, earlier) {
      :checking(question) => surveys.push(finished_survey(question))
      :done(found, newly) => return (found, newly)
      else => panic("it has a sweep and an expectation")
    }
  }
}

test "the sample's first situation runs flat from two ranges of batteries" {
  (found, newly) = results_of(low_battery, original.outline)
  expect describe_values(:battery, found.breaking) == "26–31%, 35–41%" and newly.is_empty()
}

test "a value that broke with the earlier outline too isn't newly breaking" {
  outline = Experiment.deliver_first.outline()
  (found, newly) = results_of(low_battery, outline, earlier: original.outline)
  expect found.breaking.has(31) and not newly.has(31) and newly.has(32)
  expect results_of(low_battery, outline, earlier: outline).1.is_empty()
}

test "a survey counts only when it's finished, and only for its own outline and script" {
  question = Question { situation: low_battery, outline: original.outline }
  var begun = Survey(question)
  begun.try_next_value()
  others = [
    begun,
    finished_survey(Question { ..question, outline: Experiment.deliver_first.outline() }),
    finished_survey(Question { ..question, situation: Situation { ..low_battery, events: [] } }),
  ]
  expect progress(others, low_battery, original.outline, none) == :checking(question)
}

test "each value gets the verdict of a situation that's set up by hand" (seed: u32) {
  set_time_limit(3m)
  var rng = random.new(seed)
  (outline, plain) = (drawn_outline(edit rng), drawn_situation(edit rng))
  expectations: List<Expectation> = [drawn_expectations(edit rng)[rng.below(6)]]
  subject = if rng.chance(0.5) { Subject.battery } else { Subject.event(rng.below(12)) }
  from = rng.below(if subject == :battery { 97 } else { plain.seconds - 3 })
  situation = Situation { ..plain, expectations, sweep: Sweep { subject, from, to: from + 4 } }
  expect Trial(outline, situation).played == Trial(outline, plain).played

  var expected = SweepResults {}
  for value in from..=from + 4 {
    var by_hand = Situation { ..plain, expectations }
    match subject {
      :battery => by_hand.battery = value
      :event(index) => {
        was = plain.events[index]
        until = min(was.until - was.from + value, plain.seconds)
        by_hand.events[index] = Event { trouble: was.trouble, from: value, until }
      }
    }

    match Trial(outline, by_hand).verdicts[0] {
      :broken(_) => expected.breaking.push(value)
      :met => expected.holding.push(value)
      :not_tested => expected.untested.push(value)
    }
  }

  expect results_of(situation, outline) == (expected, List<Int>())
}
