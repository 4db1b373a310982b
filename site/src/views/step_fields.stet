// The fields for each kind of line.
import ../rules/floor { Aisle, Place }
import ../rules/steps { Action, Branch, Chore, Condition, Flow, Sensor }
import ../rules/wording { describe_action, describe_branch }

pub view ConditionFields(condition: Condition, on.edit: Condition) {
  <label>
    "Condition"
    <select value={condition.sensor} on.change={on.edit(Condition { ..condition, sensor: value })}>
      for sensor in Sensor.all {
        <option value={sensor.name}>
          if condition.expects { {sensor.when_true} } else { {sensor.when_false} }
        </option>
      }
    </select>
  </label>
  if condition.sensor == :battery_low {
    <label>
      "Percent"
      <input
        type="number"
        min="0"
        max="100"
        value={condition.percent}
        on.change={on.edit(Condition { ..condition, percent: value })}
      />
    </label>
  }
  <label class="whole-row">
    <input
      type="checkbox"
      role="switch"
      checked={not condition.expects}
      on.change={on.edit(Condition { ..condition, expects: not checked })}
    />
    "Ask the opposite"
  </label>
}

pub view ActionFields(action: Action, on.edit: Action) {
  live current: Chore? = if action is :chore(chore, _) { chore } else { none }

  <label>
    "Action"
    <select value={@current} on.change={on.edit(usual_action(value))}>
      <option value="">"Drive"</option>
      for chore in Chore.all { <option value={chore.name}>{chore.label}</option> }
    </select>
  </label>
  match action {
    :drive(place, aisle) => {
      <label>
        "To"
        <select value={place} on.change={on.edit(:drive(value, aisle))}>
          for choice in Place.all { <option value={choice.name}>{choice.label}</option> }
        </select>
      </label>
      <label>
        "Aisle"
        <select value={aisle} on.change={on.edit(:drive(place, value))}>
          for choice in Aisle.all { <option value={choice.name}>{choice.name}</option> }
        </select>
      </label>
    }
    :chore(chore, seconds) => {
      <label>
        "Seconds"
        <input
          type="number"
          min="1"
          max="60"
          value={seconds}
          on.change={on.edit(:chore(chore, value))}
        />
      </label>
    }
  }
  <small>{describe_action(action)}</small>
}

fn usual_action(chore: Chore?) -> Action {
  if chore is some(kind) { :chore(kind, kind.usual_seconds) } else { :drive(:shelf, :main) }
}

pub view BranchFields(branch: Branch, on.edit: Branch) {
  <label>
    "Name"
    <input
      maxlength="40"
      placeholder={branch.flow.label}
      value={branch.name}
      on.change={on.edit(Branch { ..branch, name: value })}
    />
  </label>
  <label>
    "Kind"
    <select value={branch.flow} on.change={on.edit(Branch { ..branch, flow: value })}>
      for flow in Flow.all { <option value={flow.name}>{flow.label}</option> }
    </select>
  </label>
  if branch.flow == :retry {
    <label>
      "Tries"
      <input
        type="number"
        min="1"
        max="9"
        value={branch.tries}
        on.change={on.edit(Branch { ..branch, tries: value })}
      />
    </label>
  } else {
    <label class="whole-row">
      <input
        type="checkbox"
        role="switch"
        checked={branch.rechecks}
        on.change={on.edit(Branch { ..branch, rechecks: checked })}
      />
      "Recheck from the top every second"
    </label>
  }
  <label class="whole-row one-line">
    "Time limit, in seconds"
    <input
      type="number"
      min="1"
      max="120"
      placeholder="None"
      value={branch.limit}
      on.change={on.edit(Branch { ..branch, limit: value })}
    />
  </label>
  <small>{describe_branch(branch.flow)}</small>
}
