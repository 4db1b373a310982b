// The dialog that adds an expectation to the open situation, or changes one.
import widgets/dialog
import ../rules/expectation { Expectation, Reserve, Response, Totes }
import ../rules/situation { Trouble }
import ../rules/steps { Chore }
import ../state/scripting
import ../state/stage

table Kind    | label: Str {
  delivers    | "Delivers enough totes"
  battery     | "Keeps some battery"
  keeps_clear | "Never drives near a person"
  responds    | "Answers a trouble in time"
}

// The fields of every kind, so that trying another kind loses nothing that was typed.
data Entries {
  kind: Kind = :delivers,
  totes: Totes = 1,
  percent: Reserve = 0,
  response: Response = Response { chore: :hold_still, seconds: 2, trouble: :person_nearby },
}

fn Entries.new(expected: Expectation?) -> Entries {
  match expected {
    none => Entries {}
    some(:delivers(totes)) => Entries { kind: :delivers, totes }
    some(:battery_above(percent)) => Entries { kind: :battery, percent }
    some(:no_close_call) => Entries { kind: :keeps_clear }
    some(:responds(response)) => Entries { kind: :responds, response }
  }
}

fn Entries.expectation(self) -> Expectation {
  match @kind {
    :delivers => :delivers(@totes)
    :battery => :battery_above(@percent)
    :keeps_clear => :no_close_call
    :responds => :responds(@response)
  }
}

// An `index` just past the last expectation adds one.
pub view ExpectationForm(index: Int) {
  var entries = Entries(stage.situation.expectations.get(index))

  <dialog.AlertDialog aria-label="Expectation" on.close={scripting.close_form()}>
    <form on.submit={scripting.set_expectation(index, @entries.expectation())}>
      <h2>"What “{stage.situation.title()}” expects"</h2>
      <label>
        "The robot"
        <select value={edit @entries.kind}>
          for kind in Kind.all { <option value={kind.name}>{kind.label}</option> }
        </select>
      </label>
      match @entries.kind {
        :delivers => <label>
          "Totes, at least"
          <input type="number" required min="1" max="20" value={edit @entries.totes}/>
        </label>
        :battery => <label>
          "Stays above, in percent"
          <input type="number" required min="0" max="99" value={edit @entries.percent}/>
        </label>
        :keeps_clear => {}
        :responds => <ResponseFields response={edit @entries.response}/>
      }
      <footer>
        <button type="button" on.click={scripting.close_form()}>"Cancel"</button>
        <button class="primary">"Save"</button>
      </footer>
    </form>
  </dialog.AlertDialog>
}

view ResponseFields(edit response: Response) {
  <label>
    "With the action"
    <select value={edit @response.chore}>
      for chore in Chore.all { <option value={chore.name}>{chore.label}</option> }
    </select>
  </label>
  <label>
    "Within, in seconds"
    <input type="number" required min="0" max="60" value={edit @response.seconds}/>
  </label>
  <label>
    "Of the trouble"
    <select value={edit @response.trouble}>
      for trouble in Trouble.all { <option value={trouble.name}>{trouble.label}</option> }
    </select>
  </label>
}
