// Takes the workspace to and from a file.
import browser
import json
import widgets/toasts
import ../rules/sample
import ../rules/workspace { Workspace }
import ./bench
import ./editing
import ./playback

pub fn download() {
  Files.download(File([json.pretty(json.encode(bench.workspace))], "robot.json"))
}

pub action open(file: File) {
  queue if running

  text = await Files.read_text(file) else ""
  workspace = json.try_decode<Workspace>(text) else {
    toasts.show("That file isn't a robot from this page, so nothing was changed.", kind: :error)
    return
  }

  replace_with(workspace, "The file is open.")
}

pub fn restore_sample() { replace_with(sample.workspace(), "The sample is back.") }

fn replace_with(workspace: Workspace, notice: Str) {
  bench.catch_up()
  is_different = workspace != bench.workspace
  bench.commit(workspace)
  bench.forget_baseline()
  editing.select(none)
  playback.show(0, 0)
  toasts.show(if is_different { "{notice} Undo brings back what you had." } else { notice })
}
