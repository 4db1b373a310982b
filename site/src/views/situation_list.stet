// A card for each situation, with how it turned out.
import icons { Icon }
import ../rules/findings { Stretch, Tally }
import ../rules/situation { Situation }
import ../rules/times { clock }
import ../rules/trial { Trial }
import ../rules/wording { describe_flurry, describe_inner_flurry }
import ../state/bench
import ../state/playback
import ../state/replays
import ../state/scripting
import ../state/stage
import ./comparison { FirstChange }
import ./expectations { ExpectationList }
import ./goal_colors { color_class }
import ./situation_settings { open_settings }
import ./sweep_strip { SweepStrip }

pub view SituationList() {
  <section class="situations" aria-label="Situations">
    <header>
      <h2>"Situations"</h2>
      <button
        class="small"
        aria-label="New situation"
        disabled={not scripting.can_add_situation}
        on.click={
          scripting.add_situation(Situation {})
          open_settings()
        }
      >
        <Icon name={icons.plus}/> "New"
      </button>
    </header>
    for index, trial in replays.trials key index { <Card index={index} trial={trial}/> }
  </section>
}

view Card(index: Int, trial: Trial) {
  live situation = bench.situations[index]

  <article id="card-{index}" class="situation" class.open={index == stage.situation_index}>
    <button
      id="card-name-{index}"
      class="plain name"
      aria-current={index == stage.situation_index}
      on.click={playback.show(index, 0)}
    >
      {@situation.title()}
    </button>
    <Strip held={trial.held} seconds={@situation.seconds}/>
    <TallyLine now={trial.tally} before={replays.baseline_trials.get(index)?.tally}/>
    if replays.changes[index] is some(change) {
      <FirstChange
        change={change}
        is_open={index == stage.situation_index}
        on.show={playback.show(index, change.second)}
      />
    }
    <ExpectationList
      expectations={@situation.expectations}
      verdicts={trial.verdicts}
      earlier={replays.baseline_trials.get(index)?.verdicts else []}
      can_edit={index == stage.situation_index}
      on.show={playback.show(index, value)}
    />
    for flurry in trial.flurries key flurry.from {
      <button class="plain finding warning" on.click={playback.show(index, flurry.from)}>
        {describe_flurry(trial.outline, flurry)}
      </button>
    }
    for flurry in trial.inner_flurries key (flurry.goal, flurry.from) {
      <button class="plain finding warning" on.click={playback.show(index, flurry.from)}>
        {describe_inner_flurry(trial.outline, flurry)}
      </button>
    }
    if trial.tally.flat_at is some(second) {
      <button class="plain finding danger" on.click={playback.show(index, second)}>
        "Battery flat at {clock(second)}"
      </button>
    }
    if trial.tally.close_calls > 0 {
      <p class="finding danger">"Drives near a person for {trial.tally.close_calls} s"</p>
    }
    if @situation.sweep is some(sweep) { <SweepStrip index={index} sweep={sweep}/> }
    if index == stage.situation_index { <AddButtons/> }
  </article>
}

view AddButtons() {
  <div class="add-buttons">
    <button
      class="ghost small"
      aria-label="Add expectation"
      disabled={not scripting.can_add_expectation}
      on.click={scripting.open_form(:expectation(stage.situation.expectations.size))}
    >
      <Icon name={icons.plus}/> "Expectation"
    </button>
    if stage.situation.sweep is none {
      <button class="ghost small" aria-label="Add sweep" on.click={scripting.open_form(:sweep)}>
        <Icon name={icons.plus}/> "Sweep"
      </button>
    }
  </div>
}

pub view TallyLine(now: Tally, before: Tally?) {
  <p class="tally">
    "{now.delivered} delivered"
    <Was now={now.delivered} before={before?.delivered}/>
    " · lowest battery {now.lowest_battery}%"
    <Was now={now.lowest_battery} before={before?.lowest_battery} unit="%"/>
  </p>
}

view Was(now: Int, before: Int?, unit: Str = "") {
  if before is some(number) and number != now { <strong>" (was {number}{unit})"</strong> }
}

// A thumbnail of which goal holds control when.
view Strip(held: [Stretch], seconds: Int) {
  <svg class="strip" viewBox="0 0 {seconds} 1" preserveAspectRatio="none" aria-hidden="true">
    for stretch in held key stretch.from {
      <rect
        class={color_class(stretch.goal)}
        x={stretch.from}
        width={stretch.until - stretch.from}
        height="1"
      />
    }
  </svg>
}
