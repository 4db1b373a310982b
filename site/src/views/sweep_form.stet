// The dialog that gives the open situation a sweep, or changes it.
import widgets/dialog
import ../rules/sweep { Refusal, Subject, checked_sweep, highest_value, max_values }
import ../rules/times { clock, read_clock }
import ../rules/wording { describe_range, describe_subject }
import ../state/scripting
import ../state/stage

fn written(subject: Subject, value: Int) -> Text {
  if subject == :battery { "{value}" } else { clock(value) }
}

fn read_value(subject: Subject, text: Str) -> Int? {
  if subject == :battery { text.trim().to_int() } else { read_clock(text) }
}

fn describe_refusal(refusal: Refusal, subject: Subject) -> Text {
  match refusal {
    :backward => "The range is backward."
    :oversized => "A sweep can have at most {max_values} values."
    :out_of_bounds =>
      "Keep within {describe_range(subject, 0, highest_value(stage.situation, subject))}."
  }
}

pub view SweepForm() {
  var subject = stage.situation.sweep?.subject else Subject.battery
  var from = written(@subject, stage.situation.sweep?.from else 0)
  var to = written(@subject, stage.situation.sweep?.to else 100)
  var problem: Text? = none

  live subjects =
    [Subject.battery] + List.filled_by(stage.situation.events.size, i => Subject.event(i))
  live unit = if @subject == :battery { "in percent" } else { "as a time" }

  // A percent is no use as a time, so the range starts over.
  fn choose(subject: Subject) {
    if (subject == :battery) != (@subject == :battery) {
      last = if subject == :battery { 100 } else { min(stage.situation.seconds, max_values) - 1 }
      @from = written(subject, 0)
      @to = written(subject, last)
    }

    @subject = subject
  }

  fn save() {
    (some(first), some(last)) = (read_value(@subject, @from), read_value(@subject, @to)) else {
      @problem =
        "Give two whole numbers, such as {written(@subject, 20)} and {written(@subject, 80)}."
      return
    }

    sweep = checked_sweep(stage.situation, @subject, first, last) catch refusal {
      @problem = describe_refusal(refusal, @subject)
      return
    }

    scripting.set_sweep(sweep)
  }

  <dialog.AlertDialog aria-label="Sweep" on.close={scripting.close_form()}>
    <form on.submit={save()} on.input={@problem = none}>
      <h2>"Sweep “{stage.situation.title()}”"</h2>
      <label>
        "Vary"
        <select value={Int(@subjects.find(@subject) else 0)} on.change={choose(@subjects[value])}>
          for position, choice in @subjects key position {
            <option value="{position}">{describe_subject(stage.situation, choice)}</option>
          }
        </select>
      </label>
      <label>"From, {@unit}" <input value={edit @from}/></label>
      <label>"To, {@unit}" <input value={edit @to}/></label>
      if @problem is some(problem) { <p class="alert danger" role="alert">{problem}</p> }
      <footer>
        <button type="button" on.click={scripting.close_form()}>"Cancel"</button>
        <button class="primary">"Save"</button>
      </footer>
    </form>
  </dialog.AlertDialog>
}
