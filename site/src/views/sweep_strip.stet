// A situation's sweep, on its card.
import ../rules/survey { SweepResults }
import ../rules/sweep { Sweep }
import ../rules/sweep_wording { describe_range, describe_subject, describe_value, describe_values }
import ../state/bench
import ../state/playback
import ../state/scripting
import ../state/stage
import ../state/sweeps
import ./expectations { EditButtons }

pub view SweepStrip(index: Int, sweep: Sweep) {
  live progress = sweeps.progress_by_situation[index]
  live subject = describe_subject(bench.situations[index], sweep.subject)

  <div class="sweep">
    <header>
      <p class="swept">
        <strong>"Sweep {describe_range(sweep.subject, sweep.from, sweep.to)}: "</strong> {@subject}
      </p>
      if index == stage.situation_index {
        <EditButtons
          name="sweep"
          on.edit={scripting.open_form(:sweep)}
          on.remove={scripting.set_sweep(none)}
        />
      }
    </header>
    <div class="values" role="radiogroup" aria-label={@subject}>
      <Bars sweep={sweep} found={if @progress is :done(found, _) { found } else { none }}/>
      <Choices index={index} sweep={sweep}/>
    </div>
    match @progress {
      :no_sweep => {}
      :needs_expectation => <p class="summary muted">"The sweep needs an expectation."</p>
      :checking(_) => <p class="summary muted">"Checking…"</p>
      :done(found, newly) => <Summary sweep={sweep} found={found} newly={newly}/>
    }
  </div>
}

// The three kinds of value differ in height as well as in color.
view Bars(sweep: Sweep, found: SweepResults?) {
  <svg viewBox="{sweep.from} 0 {sweep.size()} 2" preserveAspectRatio="none" aria-hidden="true">
    if found is some(values) {
      <Shape class="breaks" values={values.breaking} height={2.0}/>
      <Shape class="holds" values={values.holding} height={1.0}/>
      <Shape class="untested" values={values.untested} height={0.25}/>
    } else {
      <rect x={sweep.from} y="1" width={sweep.size()} height="1"/>
    }
  </svg>
}

view Shape(values: [Int], height: F64, ...path) {
  if values.is_empty() { return }

  <path d={values.map(number => "M{number} 2h1v-{height}h-1z").join("")} .../>
}

// These lie over the bars and know nothing of the result, so an edit redraws none of them.
view Choices(index: Int, sweep: Sweep) {
  live chosen = if index == stage.situation_index { stage.chosen_value } else { none }

  for number in sweep.from..=sweep.to {
    <input
      type="radio"
      name="sweep-{index}"
      value="{number}"
      class="value"
      aria-label={describe_value(sweep.subject, number)}
      data-tip={describe_value(sweep.subject, number)}
      checked={@chosen == number}
      on.click={playback.show_variant(index, number)}
    />
  }
}

view Summary(sweep: Sweep, found: SweepResults, newly: [Int]) {
  fn listed(values: [Int]) -> Text {
    "{values.size} of {sweep.size()}: {describe_values(sweep.subject, values)}"
  }

  if not found.breaking.is_empty() {
    <p class="summary danger">"Breaks at {listed(found.breaking)}"</p>
  } else if found.holding.size == sweep.size() {
    <p class="summary success">"Holds at all {sweep.size()}"</p>
  } else if not found.holding.is_empty() {
    <p class="summary success">"Holds at {found.holding.size} of {sweep.size()}"</p>
  }
  if not newly.is_empty() {
    <p class="newly">"Newly breaking: {describe_values(sweep.subject, newly)}"</p>
  }
  if not found.untested.is_empty() {
    <p class="summary muted">"Not tested at {listed(found.untested)}"</p>
  }
}
