// The buttons that act on the whole workspace.
import icons { Icon }
import ../state/bench
import ../state/editing

pub view Toolbar() {
  <div class="row end toolbar">
    <button class="ghost" disabled={not bench.can_undo} on.click={editing.undo()}>
      <Icon name={icons.undo_2}/> "Undo"
    </button>
    <button class="ghost" disabled={not bench.can_redo} on.click={editing.redo()}>
      <Icon name={icons.redo_2}/> "Redo"
    </button>
  </div>
}
