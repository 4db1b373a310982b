// A situation's sweep, on its card.
import ../rules/survey { Findings }
import ../rules/sweep { Sweep }
import ../rules/wording { describe_range, describe_subject, describe_value, describe_values }
import ../state/bench
import ../state/scripting
import ../state/sweeps
import ./expectations { EditButtons }

pub view SweepStrip(index: Int, sweep: Sweep) {
  live standing = sweeps.standings[index]
  live subject = describe_subject(bench.situations[index], sweep.subject)

  <div class="sweep">
    <header>
      <p class="swept">"{@subject}, {describe_range(sweep.subject, sweep.from, sweep.to)}"</p>
      if index == bench.situation_index {
        <EditButtons name="sweep" on.edit={scripting.open_form(:sweep)} on.remove={scripting.set_sweep(none)}/>
      }
    </header>
    <div class="values" class.done={@standing is :done(_)}>
      for value in sweep.from..=sweep.to {
        <span
          class="value"
          class.breaks={@standing is :done(found) and found.breaking.has(value)}
          data-tip={describe_value(sweep.subject, value)}
        ></span>
      }
    </div>
    match @standing {
      :no_sweep => {}
      :needs_expectation => <p class="summary muted">"The sweep needs an expectation."</p>
      :checking(_) => <p class="summary muted">"Checking…"</p>
      :done(found) => <Summary sweep={sweep} found={found}/>
    }
  </div>
}

view Summary(sweep: Sweep, found: Findings) {
  if found.breaking.is_empty() {
    <p class="summary success">"Holds at all {sweep.size()}"</p>
  } else {
    <p class="summary danger">
      "Breaks at {found.breaking.size} of {sweep.size()}: {describe_values(sweep.subject, found.breaking)}"
    </p>
  }
  if not found.newly.is_empty() {
    <p class="newly">"Newly breaking: {describe_values(sweep.subject, found.newly)}"</p>
  }
}
