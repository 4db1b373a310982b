// The menu that adds a line to the outline.
import icons { Icon }
import widgets/menus
import ../rules/outline { max_lines, root_id }
import ../rules/steps { Branch, Condition, Flow, Step }
import ../state/bench
import ../state/editing
import ./step_icon { StepIcon }

const new_goal = Step.branch(Branch { flow: :sequence, name: "New goal" })

pub view AddLineMenu() {
  <menus.Menu class="small" disabled={bench.outline.is_full()}>
    view label() {
      if bench.outline.is_full() {
        "Full at {max_lines} lines"
      } else {
        <Icon name={icons.plus}/> "Add line"
      }
    }
    <menus.MenuItem on.click={editing.add(new_goal, root_id)}>
      <Icon name={icons.flag}/> "Goal"
    </menus.MenuItem>
    <hr/>
    <small class="menu-note">
      match editing.selected {
        none => "At the end of the outline"
        some(line) if line.step is :branch(_) => "Inside “{line.step.label()}”"
        some(line) => "After “{line.step.label()}”"
      }
    </small>
    <Item step={:check(Condition { sensor: :order_waiting })} name="Condition"/>
    <Item step={:act(:drive(:shelf, :main))} name="Drive"/>
    <Item step={:act(:chore(:hold_still, 4))} name="Timed action"/>
    for flow in Flow.all {
      <Item step={:branch(Branch { flow })} name={flow.label}/>
    }
  </menus.Menu>
}

view Item(step: Step, name: Str) {
  <menus.MenuItem on.click={editing.add(step, editing.selected?.id else root_id)}>
    <StepIcon step={step}/> {name}
  </menus.MenuItem>
}
