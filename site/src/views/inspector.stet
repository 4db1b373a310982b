// The form that edits the selected line. It has no Save: a choice takes effect as it's made, and
// typing as it ends. If a press on a button or the report ends it, `entries` holds it back until
// that's let go.
import icons { Icon }
import extra/tree_view/movable
import ../rules/outline { Line }
import ../state/editing
import ../state/entries
import ./step_fields { ActionFields, BranchFields, ConditionFields }

pub view Inspector(line: Line) {
  <section class="inspector" aria-label="Selected line">
    <div class="buttons">
      <Nudge id={line.id} step={:up} label="Move up"><Icon name={icons.arrow_up}/></Nudge>
      <Nudge id={line.id} step={:down} label="Move down"><Icon name={icons.arrow_down}/></Nudge>
      <Nudge id={line.id} step={:outward} label="Move out of its branch">
        <Icon name={icons.arrow_left_to_line}/>
      </Nudge>
      <Nudge id={line.id} step={:inward} label="Move into the branch above">
        <Icon name={icons.arrow_right_to_line}/>
      </Nudge>
      <button
        class="ghost small danger"
        aria-label="Delete line"
        on.click={editing.remove(line.id)}
      >
        <Icon name={icons.trash}/> "Delete"
      </button>
      <button class="small done" on.click={editing.select(none)}>"Done"</button>
    </div>
    <div class="fields">
      match entries.entered_step(line) {
        :check(condition) => <ConditionFields
          condition={condition}
          on.edit={entries.enter(:line(line.id, :check(value)))}
        />
        :act(action) => <ActionFields
          action={action}
          on.edit={entries.enter(:line(line.id, :act(value)))}
        />
        :branch(branch) => <BranchFields
          branch={branch}
          on.edit={entries.enter(:line(line.id, :branch(value)))}
        />
      }
    </div>
  </section>
}

pub view Nudge(id: Int, step: movable.Step, label: Str, children: view()) {
  <button
    class="ghost icon small"
    aria-label={label}
    data-tip={label}
    disabled={not editing.can_nudge(id, step)}
    on.click={editing.nudge(id, step)}
  >
    children()
  </button>
}
