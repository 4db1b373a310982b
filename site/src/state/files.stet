// Takes the workspace to and from a file.
import browser
import json
import widgets/dialog
import widgets/toasts
import ../rules/sample
import ../rules/workspace { Workspace }
import ./bench
import ./editing
import ./playback

pub fn download() {
  Files.download(File([json.pretty(json.encode(bench.workspace))], "robot.json"))
}

pub action open(file: File) {
  queue if running

  text = await Files.read_text(file) else ""
  workspace = json.try_decode<Workspace>(text) else {
    toasts.show("That file isn't a robot from this page, so nothing was changed.", kind: :error)
    return
  }

  await offer(workspace, "Replace your work with this file?", "The file is open.")
}

task watch_for_damage {
  run while bench.is_unreadable

  if Storage.get(:local, bench.storage_key) is some(text) { offer_damaged(text) }
}

// The offer stays until it's answered, though the next edit saves over that text.
action offer_damaged(text: Text) {
  restart if running

  notice = "The work that's saved here can't be read, so this is the sample."
  if await toasts.show_with_button(notice, "Download it", kind: :error, duration: 0s) {
    Files.download(File([text], "unreadable-robot.json"))
  }
}

task warn_of_unsaved_work {
  run while bench.is_overtaken
  restart on bench.workspace

  notice = "Another tab has saved different work, so the changes in this one can't be saved. "
    + "Reloading drops them."
  if await toasts.show_with_button(notice, "Download them", kind: :error, duration: 0s) {
    download()
  }
}

pub action restore_sample() {
  skip if running

  await offer(sample.workspace(), "Replace your work with the sample?", "The sample is back.")
}

// Another tab may have saved before the question, or while it was open.
fn offer(workspace: Workspace, question: Str, notice: Str) {
  bench.catch_up()
  if would_lose_work(workspace) {
    detail = "Undo can bring back your outline and situations, but not after a reload."
    if not await dialog.confirm(question, detail: detail, accept: "Replace", is_destructive: true) {
      return
    }

    bench.catch_up()
  }

  replace_with(workspace, notice)
}

pub fn would_lose_work(next: Workspace) -> Bool {
  bench.workspace.differs_from(sample.workspace()) and bench.workspace.differs_from(next)
}

pub fn replace_with(workspace: Workspace, notice: Str) {
  is_different = workspace != bench.workspace
  bench.commit(workspace)
  bench.forget_baseline()
  editing.select(none)
  playback.show(0, 0)
  toasts.show(if is_different { "{notice} Undo brings back what you had." } else { notice })
}
