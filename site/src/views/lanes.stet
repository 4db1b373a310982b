// The pieces that the timeline is made of. They all measure by the open situation's length.
import ../state/playback
import ../state/stage

pub fn percent(seconds: Int) -> F64 { F64(seconds) * 100.0 / F64(stage.situation.seconds) }

// A labeled row, which can be pressed or dragged along to go to a second.
pub view Lane(label: Str, children: view(), ...div) {
  var is_held = false

  fn go_to_pointer(event: PointerEvent) {
    seconds = F64(stage.situation.seconds) * event.x / event.width
    playback.go_to(seconds.floor().to_int_clamped(0, playback.last_second))
  }

  <div class="lane" role="group" aria-label={label} ...>
    <span class="lane-label">{label}</span>
    <div
      class="track"
      on.pointerdown={
        @is_held = event.button == 0
        if @is_held { go_to_pointer(event) }
      }
      on.pointermove={if @is_held { go_to_pointer(event) }}
      on.pointerup={@is_held = false}
      on.pointercancel={@is_held = false}
    >
      children()
    </div>
  </div>
}

pub view Bar(from: Int, until: Int, tip: Str, children: view(), ...span) {
  <span
    class="bar"
    role="img"
    aria-label={tip}
    data-tip={tip}
    style.left="{percent(from)}%"
    style.width="{percent(min(until, stage.situation.seconds) - from)}%"
    ...
  >
    children()
  </span>
}
