// The buttons that play a situation.
import icons { Icon }
import ../rules/wording { clock }
import ../state/playback

pub view Transport() {
  <div class="transport">
    <button
      class="ghost icon"
      aria-label="Back a second"
      on.click={playback.go_to(playback.second - 1)}
    >
      <Icon name={icons.step_back}/>
    </button>
    <button class="primary play" on.click={playback.play_or_pause()}>
      if playback.is_playing {
        <Icon name={icons.pause}/> "Pause"
      } else {
        <Icon name={icons.play}/> "Play"
      }
    </button>
    <button
      class="ghost icon"
      aria-label="On a second"
      on.click={playback.go_to(playback.second + 1)}
    >
      <Icon name={icons.step_forward}/>
    </button>
    <span class="clock">{clock(playback.second)}</span>
    <div class="segmented" role="group" aria-label="Speed">
      for speed in playback.speeds {
        <button
          class="small"
          aria-pressed={speed == playback.speed}
          on.click={playback.set_speed(speed)}
        >
          "{speed}×"
        </button>
      }
    </div>
  </div>
}
