// Download, Open and Reset: the workspace goes to a file, or is replaced by a file or the sample.
import browser
import json
import widgets/dialog
import widgets/toasts
import ../rules/sample
import ../rules/workspace { Workspace }
import ./baseline
import ./bench
import ./editing
import ./playback
import ./saving

pub fn download() {
  Files.download(File([json.pretty(json.encode(bench.workspace))], "robot.json"))
}

pub action open(file: File) {
  queue if running

  text = await Files.read_text(file) else ""
  workspace = json.try_decode<Workspace>(text) else {
    toasts.show("That file isn't a robot from this page, so nothing was changed.", kind: :error)
    return
  }

  await offer(workspace, "Replace your work with this file?", "The file is open.")
}

pub action restore_sample() {
  skip if running

  await offer(sample.workspace(), "Replace your work with the sample?", "The sample is back.")
}

// Another tab may have saved before the question, or while it was open.
fn offer(workspace: Workspace, question: Str, notice: Str) {
  saving.catch_up()
  if would_lose_work(workspace) {
    detail = "Undo can bring back your outline and situations, but not after a reload."
    if not await dialog.confirm(question, detail: detail, accept: "Replace", is_destructive: true) {
      return
    }

    saving.catch_up()
  }

  replace_with(workspace, notice)
}

pub fn would_lose_work(next: Workspace) -> Bool {
  bench.workspace.differs_from(sample.workspace()) and bench.workspace.differs_from(next)
}

pub fn replace_with(workspace: Workspace, notice: Str) {
  is_different = workspace != bench.workspace
  bench.commit(workspace)
  baseline.forget()
  editing.select(none)
  playback.show(0, 0)
  toasts.show(if is_different { "{notice} Undo brings back what you had." } else { notice })
}
