// The two handles that move an event's ends.
//
// A browser's slider jumps to wherever it's pressed, even by a finger that only means to scroll. So
// the slider just draws the handles and takes the keys, and the pointer is followed here.
import widgets/range_slider { Range }
import ../state/bench
import ../state/scripting
import ../state/stage

// A handle lies outside the band, with its inner edge at its second. It has to be drawn just where
// it can be grabbed, so the timeline gives this many pixels to the style sheets as --handle-width.
pub const handle_width = 10.0

// A hand wavers by this many pixels when it doesn't mean to drag.
const mouse_waver = 2.0
const touch_waver = 10.0

// A finger and a pen count as this button too.
const main_button = 0

type Handle = low | high

// `second` is where the handle was at the press.
data Grab { handle: Handle, second: Int, press: PointerEvent, is_dragging: Bool = false }

pub view Handles(index: Int, name: Str, visible: Range) {
  var range = visible
  var grab: Grab? = none
  var is_over_handle = false

  live seconds = stage.situation.seconds

  task follow_the_script {
    restart on visible

    @range = visible
  }

  fn press(event: PointerEvent) {
    if grab_at(event, visible, @seconds) is some(grab) { @grab = grab }
  }

  fn follow(event: PointerEvent) {
    @is_over_handle = handle_at(event, visible, @seconds) is not none
    edit held = @grab else return
    if event.id != held.press.id { return }
    if is_sideways(held.press, event) { held.is_dragging = true }
    if not held.is_dragging { return }

    dragged = held.dragged_to(event, visible, @seconds)
    scripting.drag_event(index, dragged.low, dragged.high)
  }

  // A context menu can swallow the release, and then only the loss of the pointer is heard.
  fn let_go() {
    @grab = none
    bench.end_gesture()
  }

  fn give_keys_to_handle(event: PointerEvent) {
    handle = handle_at(event, visible, @seconds) else return
    event.prevent_default()
    Window.focus_match("#handles-{index} input", Int(handle))
  }

  <range_slider.Slider
    id="handles-{index}"
    aria-label={name}
    low_label="{name} from"
    high_label="{name} until"
    max={@seconds}
    value={edit @range}
    class="span"
    class.on-handle={@is_over_handle or @grab is not none}
    on.input={scripting.drag_event(index, @range.low, @range.high)}
    on.change={bench.end_gesture()}
    on.pointerdown={press(event)}
    on.pointermove={follow(event)}
    on.pointerup={let_go()}
    on.pointercancel={let_go()}
    on.lostpointercapture={let_go()}
    on.mousedown={give_keys_to_handle(event)}
  />
}

fn second_width(event: PointerEvent, seconds: Int) -> F64 {
  (event.width - 2.0 * handle_width) / F64(seconds)
}

fn handle_at(event: PointerEvent, range: Range, seconds: Int) -> Handle? {
  band_left = handle_width + F64(range.low) * second_width(event, seconds)
  band_right = handle_width + F64(range.high) * second_width(event, seconds)
  if band_left - handle_width <= event.x < band_left { return :low }
  if band_right <= event.x < band_right + handle_width { return :high }
  none
}

fn grab_at(press: PointerEvent, range: Range, seconds: Int) -> Grab? {
  if press.button != main_button { return none }
  handle = try handle_at(press, range, seconds)
  Grab { handle, second: if handle == :low { range.low } else { range.high }, press }
}

fn is_sideways(press: PointerEvent, event: PointerEvent) -> Bool {
  waver = if press.touch or press.pen { touch_waver } else { mouse_waver }
  (event.client_x - press.client_x).abs() > max(waver, (event.client_y - press.client_y).abs())
}

// The handle moves as far as the pointer has, so it doesn't jump if it was pressed near its edge.
fn Grab.dragged_to(self, event: PointerEvent, range: Range, seconds: Int) -> Range {
  second =
    (F64(@second) + (event.client_x - @press.client_x) / second_width(@press, seconds)).round()
  match @handle {
    :low => Range { ..range, low: second.to_int_clamped(0, range.high) }
    :high => Range { ..range, high: second.to_int_clamped(range.low, seconds) }
  }
}
