// The keyboard's shortcuts.
import widgets/shortcuts { Command }
import ./editing
import ./playback

pub type Shortcut = play | step_back | step_on | undo | redo | help

pub var shows_help = false

pub const all: List<Command<Shortcut>> = [
  Command { id: :play, label: "Play or pause", keys: "k" },
  Command { id: :step_back, label: "Back a second", keys: "," },
  Command { id: :step_on, label: "On a second", keys: "." },
  Command { id: :undo, label: "Undo", keys: "mod+z" },
  Command { id: :redo, label: "Redo", keys: "mod+shift+z" },
  Command { id: :help, label: "How it works", keys: "?" },
]

var listener = shortcuts.Listener()

pub fn press(event: KeyEvent) {
  shortcut = @listener.press(event, all) else return
  match shortcut {
    :play => playback.play_or_pause()
    :step_back => playback.go_to(playback.second - 1)
    :step_on => playback.go_to(playback.second + 1)
    :undo => editing.undo()
    :redo => editing.redo()
    :help => show_help(true)
  }
}

pub fn show_help(is_shown: Bool) { @shows_help = is_shown }
