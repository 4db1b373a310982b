// The dialog that gives the open situation a sweep, or changes it.
import widgets/dialog
import ../rules/sweep { Subject, checked_sweep }
import ../rules/sweep_wording { describe_refusal, describe_subject, scale_of }
import ../state/scripting
import ../state/stage

pub view SweepForm() {
  var subject = stage.situation.sweep?.subject else Subject.battery
  live scale = scale_of(@subject)
  var from = @scale.write(stage.situation.sweep?.from else 0)
  var to = @scale.write(stage.situation.sweep?.to else @scale.offered_end(stage.situation))
  var problem: Text? = none

  live subjects =
    [Subject.battery] + List.filled_by(stage.situation.events.size, i => Subject.event(i))

  // A percent is no use as a time, so the range starts over.
  fn choose(subject: Subject) {
    chosen = scale_of(subject)
    if chosen != @scale {
      @from = chosen.write(0)
      @to = chosen.write(chosen.offered_end(stage.situation))
    }

    @subject = subject
  }

  fn save() {
    (some(first), some(last)) = (@scale.read(@from), @scale.read(@to)) else {
      @problem = "Give two whole numbers, such as {@scale.write(20)} and {@scale.write(80)}."
      return
    }

    sweep = checked_sweep(stage.situation, @subject, first, last) catch refusal {
      @problem = describe_refusal(stage.situation, @subject, refusal)
      return
    }

    scripting.set_sweep(sweep)
  }

  <dialog.AlertDialog aria-label="Sweep" on.close={scripting.close_form()}>
    <form on.submit={save()} on.input={@problem = none}>
      <h2>"Sweep “{stage.situation.title()}”"</h2>
      <label>
        "Vary"
        <select value={Int(@subjects.find(@subject) else 0)} on.change={choose(@subjects[value])}>
          for position, choice in @subjects key position {
            <option value="{position}">{describe_subject(stage.situation, choice)}</option>
          }
        </select>
      </label>
      <label>"From, {@scale.unit}" <input value={edit @from}/></label>
      <label>"To, {@scale.unit}" <input value={edit @to}/></label>
      if @problem is some(problem) { <p class="alert danger" role="alert">{problem}</p> }
      <footer>
        <button type="button" on.click={scripting.close_form()}>"Cancel"</button>
        <button class="primary">"Save"</button>
      </footer>
    </form>
  </dialog.AlertDialog>
}
