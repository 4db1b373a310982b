// Keeps the workspace in the browser's storage, and warns of work that can't be read or saved.
//
// Every tab shares that storage, so one could erase another's work in three ways.
// - By a change to work that's out of date. `is_up_to_date` looks first, and the change is refused.
// - By undoing to a time before that work. So the past is forgotten as the slot takes that work in.
// - By saving again after a save has failed. `save` then goes on failing.
import browser
import storage
import widgets/toasts
import ../rules/sample
import ../rules/workspace { Workspace }
import ./bench
import ./files

const storage_key = "workspace"

live slot =
  storage.slot(storage_key, sample.workspace(), on.outside_change: bench.forget_the_past())

// What was saved when this tab's saves began to fail, and whether another tab has replaced that.
var last_saved_text: Text? = none
var is_overtaken = false

// This has the tab's latest changes, even if they couldn't be saved.
pub live workspace = @slot.value

// Takes in what another tab has saved, if this one hasn't heard of it yet.
pub fn catch_up() { @slot.read_again() }

// Ask this before each `save`. If it's false, the person has been told that the change is refused.
pub fn is_up_to_date() -> Bool {
  known = copy @workspace
  catch_up()
  if @workspace == known { return true }

  toasts.show(
    "Another tab had changed this robot, so your last change wasn't made.",
    kind: :warning,
  )
  false
}

// After a failed save, the slot no longer takes in other tabs' work. Its `set` would erase that
// work, where `change` goes on failing. `change` also fails once storage has been cleared to make
// room, when there's nothing to erase.
pub fn save(next: Workspace) {
  stored = Storage.get(:local, storage_key)
  if not @slot.has_failed { @last_saved_text = stored }
  if stored is none { @slot.set(next) } else { @slot.change(it => it = copy next) }
  @is_overtaken = @slot.has_failed and stored is not none and stored != @last_saved_text
}

task warn_of_unsaved_work {
  run while @is_overtaken
  restart on @workspace

  notice = "Another tab has saved different work, so the changes in this one can't be saved. "
    + "Reloading drops them."
  if await toasts.show_with_button(notice, "Download them", kind: :error, duration: 0s) {
    files.download()
  }
}

task watch_for_damage {
  run while @slot.is_unreadable

  if Storage.get(:local, storage_key) is some(text) { offer_damaged(text) }
}

// The offer stays until it's answered, though the next edit saves over that text.
action offer_damaged(text: Text) {
  restart if running

  notice = "The work that's saved here can't be read, so this is the sample."
  if await toasts.show_with_button(notice, "Download it", kind: :error, duration: 0s) {
    Files.download(File([text], "unreadable-robot.json"))
  }
}
