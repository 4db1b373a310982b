// Runs the sweeps in a worker, one at a time, so that no edit waits for them.
import worker
import ../rules/survey { Question, Survey, finished_survey, progress }
import ./baseline
import ./bench
import ./entries

// Some of these may be out of date. Each carries its question, and `progress` passes those over.
var surveys = List<Survey>()

pub live progress_by_situation =
  bench.situations.map(situation => progress(@surveys, situation, bench.outline, baseline.outline))

live questions =
  @progress_by_situation.filter_map(it => if it is :checking(question) { question } else { none })

pub live is_checking = not @questions.is_empty()

// An edit that changes the question stops the work on it.
task check {
  run while @questions.first() is some(question)

  survey = await worker.run(() => finished_survey(question)) else await survey_on_the_page(question)

  // A result can make a card taller, which would move what's being pressed.
  await until not entries.is_pressed
  @surveys.retain(it => is_current(it.question))
  @surveys.push(survey)
}

// A worker's script can't be loaded if the page has gone offline.
fn survey_on_the_page(question: Question) -> Survey {
  var survey = Survey(question)
  while not survey.is_finished() {
    await sleep(1ms)
    survey.try_next_value()
  }

  survey
}

fn is_current(question: Question) -> Bool {
  bench.situations.has(question.situation)
    and (question.outline == bench.outline or question.outline == baseline.outline)
}
