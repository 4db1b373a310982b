// Says which variant the stage is showing, and how it turned out.
import icons { Icon }
import ../rules/wording { describe_variant }
import ../rules/workspace { max_situations }
import ../state/bench
import ../state/playback
import ../state/scripting
import ./comparison { FirstChange }
import ./expectations { ExpectationList }
import ./situation_list { TallyLine }

pub view VariantPanel() {
  (some(sweep), some(chosen)) = (bench.situation.sweep, bench.chosen_value) else return

  <section class="variant" aria-label="Variant">
    <header>
      <h3 role="status">"Variant: {describe_variant(bench.shown, sweep.subject)}"</h3>
      <Neighbor label="Previous value" to={chosen - 1} disabled={chosen == sweep.from}>
        <Icon name={icons.chevron_left}/>
      </Neighbor>
      <Neighbor label="Next value" to={chosen + 1} disabled={chosen == sweep.to}>
        <Icon name={icons.chevron_right}/>
      </Neighbor>
      <button
        class="small"
        disabled={not scripting.can_add_situation}
        on.click={scripting.keep_variant()}
      >
        "Keep as a situation"
      </button>
      <button class="small" on.click={bench.choose_situation(bench.situation_index)}>"Back"</button>
    </header>
    if not scripting.can_add_situation {
      <small class="muted">"There's no room to keep it, with {max_situations} situations."</small>
    }
    <div class="findings">
      <div>
        <TallyLine now={bench.trial.tally} before={bench.baseline_trial?.tally}/>
        <ExpectationList
          expectations={bench.shown.expectations}
          verdicts={bench.trial.verdicts}
          earlier={bench.baseline_trial?.verdicts else []}
          on.show={playback.go_to(value)}
        />
      </div>
      if bench.change is some(change) {
        <FirstChange change={change} is_open={true} on.show={playback.go_to(change.second)}/>
      }
    </div>
  </section>
}

// One of a hundred values is hard to hit on the strip.
view Neighbor(label: Str, to: Int, children: view(), ...button) {
  <button
    class="ghost icon small"
    aria-label={label}
    on.click={playback.show_variant(bench.situation_index, to)}
    ...
  >
    children()
  </button>
}
