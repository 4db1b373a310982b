// A card for each situation, with how it turned out.
import icons { Icon }
import ../rules/situation { Situation }
import ../rules/trial { Trial }
import ../rules/wording { clock }
import ../state/bench
import ../state/playback
import ../state/scripting
import ./comparison { FirstChange }
import ./situation_settings { open_settings }

pub view SituationList() {
  <section class="situations" aria-label="Situations">
    <header>
      <h2>"Situations"</h2>
      <button
        class="small"
        aria-label="New situation"
        disabled={not scripting.can_add_situation}
        on.click={
          scripting.add_situation(Situation {})
          open_settings()
        }
      >
        <Icon name={icons.plus}/> "New"
      </button>
    </header>
    for index, trial in bench.trials key index { <Card index={index} trial={trial}/> }
  </section>
}

view Card(index: Int, trial: Trial) {
  live situation = bench.situations[index]
  live before = bench.baseline_trials.get(index)?.tally

  <article class="situation" class.open={index == bench.situation_index}>
    <button
      class="plain name"
      aria-current={index == bench.situation_index}
      on.click={playback.show(index, 0)}
    >
      {@situation.title()}
    </button>
    <p class="tally">
      "{trial.tally.delivered} delivered"
      <Was now={trial.tally.delivered} before={@before?.delivered}/>
      " · lowest battery {trial.tally.lowest_battery}%"
      <Was now={trial.tally.lowest_battery} before={@before?.lowest_battery} unit="%"/>
    </p>
    if bench.changes[index] is some(change) {
      <FirstChange
        change={change}
        is_open={index == bench.situation_index}
        on.show={playback.show(index, change.second)}
      />
    }
    if trial.tally.flat_at is some(second) {
      <button class="plain finding danger" on.click={playback.show(index, second)}>
        "Battery flat at {clock(second)}"
      </button>
    }
    if trial.tally.close_calls > 0 {
      <p class="finding danger">"Drives near a person for {trial.tally.close_calls} s"</p>
    }
  </article>
}

view Was(now: Int, before: Int?, unit: Str = "") {
  if before is some(number) and number != now { <strong>" (was {number}{unit})"</strong> }
}
