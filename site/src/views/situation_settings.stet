// The open situation's name, and how it begins.
import icons { Icon }
import widgets/menus
import ../rules/floor { Place }
import ../rules/situation { Situation, max_seconds }
import ../state/bench
import ../state/scripting { set_situation }

pub fn open_settings() { menus.open_menu("situation-settings") }

pub view SituationSettings() {
  live open = bench.situation

  <menus.Popover id="situation-settings" class="ghost small" popup_label="Situation">
    view label() { <Icon name={icons.sliders_horizontal}/> "Set up" }
    <div class="stack" key={bench.situation_index}>
      <label>
        "Situation name"
        <input
          maxlength="40"
          value={@open.name}
          on.change={set_situation(Situation { ..@open, name: value })}
        />
      </label>
      <label>
        "Starting battery, in percent"
        <input
          type="number"
          min="0"
          max="100"
          value={@open.battery}
          on.change={set_situation(Situation { ..@open, battery: value })}
        />
      </label>
      <label>
        "Starts at"
        <select value={@open.start} on.change={set_situation(Situation { ..@open, start: value })}>
          for place in Place.all { <option value={place.name}>{place.label}</option> }
        </select>
      </label>
      <label>
        "Length, in seconds"
        <input
          type="number"
          min="20"
          max={max_seconds}
          value={@open.seconds}
          on.change={set_situation(Situation { ..@open, seconds: value })}
        />
      </label>
      <div class="row">
        <button
          disabled={not scripting.can_add_situation}
          on.click={scripting.add_situation(@open.duplicate())}
        >
          "Duplicate"
        </button>
        <button
          class="ghost danger"
          disabled={not scripting.can_remove_situation}
          on.click={
            menus.close_popover()
            scripting.remove_situation()
          }
        >
          "Delete situation"
        </button>
      </div>
    </div>
  </menus.Popover>
}
