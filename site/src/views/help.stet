import widgets/dialog
import widgets/shortcuts
import ../rules/findings { rapid_seconds, rapid_switches }
import ../rules/steps { Branch, Flow }
import ../rules/wording { describe_branch }
import ../state/commands
import ./step_icon { StepIcon }

pub view Help(on.close) {
  <dialog.Dialog aria-label="How it works" class="help" on.close={on.close()}>
    <h2 tabindex="-1" autofocus>"How it works"</h2>
    <p>
      "Every second, the robot tries its goals from the top, and the first that doesn't fail holds "
      "control. So a higher goal interrupts a lower one, which starts afresh when its turn comes again."
    </p>
    <dl class="kinds">
      for flow in Flow.all {
        <dt><StepIcon step={:branch(Branch { flow })}/> {flow.label}</dt>
        <dd>{describe_branch(flow)}</dd>
      }
    </dl>
    <p>
      "A branch carries on with the line that was running. If it " <strong>"rechecks"</strong>
      ", it starts from its first line every second instead."
    </p>
    <p>
      "An interrupted drive takes a second to brake, and the lift takes two. No other action gets "
      "that motor meanwhile. The timeline shows this in red stripes, and a failed action as a pale bar."
    </p>
    <p>
      "Switching is rapid when the goal changes {rapid_switches} times within {rapid_seconds} seconds."
    </p>
    <p>
      "A switch inside a goal is an action that's interrupted while its goal still holds control. "
      "Failures and retries aren't switches. It's rapid too when one goal has {rapid_switches} within "
      "{rapid_seconds} seconds, and these are counted apart from switches between goals."
    </p>
    <h3>"Keys"</h3>
    <p>"In the outline, Alt, Shift and an arrow move a line."</p>
    <shortcuts.Sheet commands={commands.all}/>
    <footer><button class="primary" on.click={on.close()}>"Close"</button></footer>
  </dialog.Dialog>
}
