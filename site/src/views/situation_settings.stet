// The open situation's name, and how it begins.
import icons { Icon }
import widgets/menus
import ../rules/floor { Place }
import ../rules/situation { max_seconds }
import ../state/entries
import ../state/scripting
import ../state/stage

pub fn open_settings() { menus.open_menu("situation-settings") }

pub view SituationSettings() {
  <menus.Popover id="situation-settings" class="ghost small" popup_label="Situation">
    view label() { <Icon name={icons.sliders_horizontal}/> "Set up" }
    <div class="stack">
      <Fields key={stage.situation_index}/>
      <div class="row">
        <button
          disabled={not scripting.can_add_situation}
          on.click={scripting.add_situation(stage.situation.duplicate())}
        >
          "Duplicate"
        </button>
        <button
          class="ghost danger"
          disabled={not scripting.can_remove_situation}
          on.click={
            menus.close_popover()
            scripting.remove_situation()
          }
        >
          "Delete situation"
        </button>
      </div>
    </div>
  </menus.Popover>
}

view Fields() {
  var original = stage.situation
  var draft = stage.situation

  task follow_the_situation {
    restart on stage.situation

    @original = stage.situation
    @draft = stage.situation
  }

  // The popover can close while a field has the focus, and then that field gets no `on.change`.
  task keep_entry_on_closing {
    on_exit(() => if stage.situation == @original { entries.enter(:situation(@draft)) })
    await sleep(forever)
  }

  <div class="stack" on.change={entries.enter(:situation(@draft))}>
    <label>"Situation name" <input maxlength="40" value={edit @draft.name}/></label>
    <label>
      "Starting battery, in percent"
      <input type="number" min="0" max="100" value={edit @draft.battery}/>
    </label>
    <label>
      "Starts at"
      <select value={edit @draft.start}>
        for place in Place.all { <option value={place.name}>{place.label}</option> }
      </select>
    </label>
    <label>
      "Length, in seconds"
      <input type="number" min="20" max={max_seconds} value={edit @draft.seconds}/>
    </label>
  </div>
}
