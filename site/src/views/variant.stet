// Says which variant the stage is showing, and how it turned out.
import icons { Icon }
import ../rules/sweep_wording { describe_variant }
import ../rules/workspace { max_situations }
import ../state/playback
import ../state/scripting
import ../state/stage
import ./comparison { FirstChange }
import ./expectations { ExpectationList }
import ./situation_list { TallyLine }

pub view VariantPanel() {
  (some(sweep), some(chosen)) = (stage.situation.sweep, stage.chosen_value) else return

  <section class="variant" aria-label="Variant">
    <header>
      <h3 role="status">"Variant: {describe_variant(stage.shown, sweep.subject)}"</h3>
      <Neighbor label="Previous value" to={chosen - 1} disabled={chosen == sweep.from}>
        <Icon name={icons.chevron_left}/>
      </Neighbor>
      <Neighbor label="Next value" to={chosen + 1} disabled={chosen == sweep.to}>
        <Icon name={icons.chevron_right}/>
      </Neighbor>
      <button
        class="small"
        disabled={not scripting.can_add_situation}
        on.click={scripting.keep_variant()}
      >
        "Keep as a situation"
      </button>
      <button class="small" on.click={stage.choose_situation(stage.situation_index)}>"Back"</button>
    </header>
    if not scripting.can_add_situation {
      <small class="muted">"There's no room to keep it, with {max_situations} situations."</small>
    }
    <div class="findings">
      <div>
        <TallyLine now={stage.trial.tally} before={stage.baseline_trial?.tally}/>
        <ExpectationList
          expectations={stage.shown.expectations}
          verdicts={stage.trial.verdicts}
          earlier={stage.baseline_trial?.verdicts else []}
          on.show={playback.go_to(value)}
        />
      </div>
      if stage.change is some(change) {
        <FirstChange change={change} is_open={true} on.show={playback.go_to(change.second)}/>
      }
    </div>
  </section>
}

// One of a hundred values is hard to hit on the strip.
view Neighbor(label: Str, to: Int, children: view(), ...button) {
  <button
    class="ghost icon small"
    aria-label={label}
    on.click={playback.show_variant(stage.situation_index, to)}
    ...
  >
    children()
  </button>
}
