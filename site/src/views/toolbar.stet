// The buttons that act on the whole workspace.
import icons { Icon }
import uploads
import ../state/bench
import ../state/commands
import ../state/editing
import ../state/files

pub view Toolbar() {
  <div class="toolbar">
    <button class="ghost" disabled={not bench.can_undo} on.click={editing.undo()}>
      <Icon name={icons.undo_2}/> <span>"Undo"</span>
    </button>
    <button class="ghost" disabled={not bench.can_redo} on.click={editing.redo()}>
      <Icon name={icons.redo_2}/> <span>"Redo"</span>
    </button>
    <uploads.FileButton
      class="ghost"
      accept=".json,application/json"
      multiple={false}
      on.files={for file in value { files.open(file) }}
    >
      <Icon name={icons.folder_open}/> <span>"Open"</span>
    </uploads.FileButton>
    <button class="ghost" on.click={files.download()}>
      <Icon name={icons.download}/> <span>"Download"</span>
    </button>
    <button class="ghost" on.click={files.restore_sample()}>
      <Icon name={icons.rotate_ccw}/> <span>"Reset"</span>
    </button>
    <button class="ghost" on.click={commands.show_help(true)}>
      <Icon name={icons.circle_question_mark}/> <span>"Help"</span>
    </button>
  </div>
}
