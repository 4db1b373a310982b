import widgets/dialog
import widgets/shortcuts
import ../rules/findings { rapid_seconds, rapid_switches }
import ../rules/situation { max_expectations }
import ../rules/steps { Branch, Flow }
import ../rules/sweep { max_values }
import ../rules/wording { describe_branch }
import ../state/commands
import ./step_icon { StepIcon }

pub view Help(on.close) {
  <dialog.Dialog aria-label="How it works" class="help" on.close={on.close()}>
    <h2 tabindex="-1" autofocus>"How it works"</h2>
    <p>
      "Every second, the robot tries its goals from the top, and the first that doesn't fail holds "
      "control. So a higher goal interrupts a lower one, which starts afresh when its turn comes again."
    </p>
    <dl class="kinds">
      for flow in Flow.all {
        <dt><StepIcon step={:branch(Branch { flow })}/> {flow.label}</dt>
        <dd>{describe_branch(flow)}</dd>
      }
    </dl>
    <p>
      "A branch carries on with the line that was running. If it " <strong>"rechecks"</strong>
      ", it starts from its first line every second instead."
    </p>
    <p>
      "Any branch can have a "
      <strong>"time limit"</strong>
      " of 1 to 120 seconds. Select it to set "
      "one, and leave the field blank for none. Its clock starts when it takes control, and rechecking "
      "or another try doesn't restart it."
    </p>
    <p>
      "In the second that it's due, the branch is tried as usual. If it would go on, it's out of time "
      "and fails instead, and its parent goes on at once. An action that's cut short gets no credit, "
      "and its motor has to stop as after an interruption. That isn't a switch inside a goal."
    </p>
    <p>
      "An interrupted drive takes a second to brake, and the lift takes two. No other action gets "
      "that motor meanwhile. The timeline shows this in red stripes, and an action that failed or "
      "was out of time as a pale bar."
    </p>
    <p>
      "Switching is rapid when the goal changes {rapid_switches} times within {rapid_seconds} seconds."
    </p>
    <p>
      "A switch inside a goal is an action that's interrupted while its goal still holds control. "
      "Failures and retries aren't switches. It's rapid too when one goal has {rapid_switches} within "
      "{rapid_seconds} seconds, and these are counted apart from switches between goals."
    </p>
    <h3>"Expectations"</h3>
    <p>
      "A situation can expect up to {max_expectations} things, which you add on its card: enough totes "
      "delivered, a battery that stays above some level, no driving near a person, or an action soon "
      "after a trouble begins. Click “Broken at” to go to that second. “Newly broken” and “Mended” "
      "compare with the earlier outline."
    </p>
    <p>
      "The action has to be working by its deadline, and waiting for a motor isn't working. An "
      "unanswered wait whose deadline is past the end isn't judged. With nothing judged, it's “Not tested”."
    </p>
    <h3>"Sweeps"</h3>
    <p>
      "A sweep tries a situation at up to {max_values} starting batteries, or starts of one event. A "
      "value breaks if any expectation is broken there, and is a tall red bar on the card's strip. "
      "If every expectation is “Not tested” there, so is the value, which is a low gray bar."
    </p>
    <p>
      "Choose a value, by a click or the arrow keys, to see that variant. It stays open while you edit "
      "the outline, and isn't saved unless you keep it as a situation."
    </p>
    <h3>"Keys"</h3>
    <p>"In the outline, Alt, Shift and an arrow move a line."</p>
    <shortcuts.Sheet commands={commands.all}/>
    <footer><button class="primary" on.click={on.close()}>"Close"</button></footer>
  </dialog.Dialog>
}
