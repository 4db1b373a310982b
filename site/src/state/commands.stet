// The keyboard's shortcuts.
import browser
import widgets/shortcuts { Command }
import ./editing
import ./playback

pub type Shortcut = play | step_back | step_on | undo | redo | help

pub var shows_help = false

pub const all: List<Command<Shortcut>> = [
  Command { id: :play, label: "Play or pause", keys: "k" },
  Command { id: :step_back, label: "Back a second", keys: "," },
  Command { id: :step_on, label: "On a second", keys: "." },
  Command { id: :undo, label: "Undo", keys: "mod+z" },
  Command { id: :redo, label: "Redo", keys: "mod+shift+z" },
  Command { id: :help, label: "How it works", keys: "?" },
]

var listener = shortcuts.Listener()

pub fn press(event: KeyEvent) {
  if @listener.press(event, all) is some(shortcut) { run(shortcut) }
}

// A tree takes every character to search its rows, so the shortcuts are caught on their way to it.
pub fn take_keys_before(tree: browser.Element) {
  tree.on_keydown(event => intercept(event), capture: true)
}

fn intercept(event: browser.KeyboardEvent) {
  key = KeyEvent {
    key: event.key,
    code: event.code,
    shift: event.shift_key,
    ctrl: event.ctrl_key,
    alt: event.alt_key,
    meta: event.meta_key,
    repeat: event.repeat,
  }

  shortcut = @listener.press(key, all) else return
  event.prevent_default()
  event.stop_propagation()
  run(shortcut)
}

fn run(shortcut: Shortcut) {
  match shortcut {
    :play => playback.play_or_pause()
    :step_back => playback.go_to(playback.second - 1)
    :step_on => playback.go_to(playback.second + 1)
    :undo => editing.undo()
    :redo => editing.redo()
    :help => show_help(true)
  }
}

pub fn show_help(is_shown: Bool) { @shows_help = is_shown }
