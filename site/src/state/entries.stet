// What's entered in a field takes effect through here.
//
// A press ends typing, but its click goes to whatever is under the pointer when it's let go. An
// entry can move or remove what was pressed, so it's held back until then. The browser has chosen
// the click's target by that time, and the page is redrawn before the click gets there.
import browser
import ../rules/outline { Line }
import ../rules/situation { Situation }
import ../rules/steps { Step }
import ./editing
import ./scripting

// These act on a click. A drag acts while it's pressed, so it needs the entry to be made at once.
const clicked_things = ".report, button"

// A finger's tap sends its mouse events this soon after it's lifted, if it sends any.
const tap_delay = 500ms

pub type Entry = line(id: Int, step: Step) | situation(Situation)

pub var is_pressed = false
var held: Entry? = none

pub fn enter(entry: Entry) {
  if @is_pressed {
    @held = entry
    return
  }

  match entry {
    :line(id, step) => editing.rewrite(id, step)
    :situation(situation) => scripting.set_situation(situation)
  }
}

// A line's fields go on showing an entry that's held.
pub fn entered_step(line: Line) -> Step {
  if @held is some(:line(id, step)) and id == line.id { step } else { line.step }
}

// These listen on the way down from the window, to hear of a press before it ends any typing.
task watch_presses {
  window.on_pointerdown(event => press(event), capture: true)
  window.on_pointerup(event => lift(event), capture: true)
  window.on_mouseup(_ => let_go(), capture: true)
  window.on_pointercancel(_ => let_go(), capture: true)
  window.on_contextmenu(_ => let_go(), capture: true)
  window.on_keydown(_ => let_go(), capture: true)
  await sleep(forever)
}

fn press(event: browser.PointerEvent) {
  let_go()
  @is_pressed = event.target?.as<browser.Element>()?.closest(clicked_things) is not none
}

// A tap's target is chosen later than a mouse's, just before its `mouseup`.
fn lift(event: browser.PointerEvent) {
  if event.pointer_type == "mouse" { let_go() } else { let_go_soon() }
}

action let_go_soon() {
  restart if running

  await sleep(tap_delay)
  let_go()
}

fn let_go() {
  let_go_soon.stop()
  @is_pressed = false
  if @held.take() is some(entry) { enter(entry) }
}
