// The buttons that play a situation.
import icons { Icon }
import ../rules/times { clock }
import ../state/playback

pub view Transport() {
  <div class="transport">
    <button
      class="ghost icon"
      aria-label="Back a second"
      on.click={playback.go_to(playback.second - 1)}
    >
      <Icon name={icons.step_back}/>
    </button>
    <button class="primary play" on.click={playback.play_or_pause()}>
      if playback.is_playing {
        <Icon name={icons.pause}/> "Pause"
      } else {
        <Icon name={icons.play}/> "Play"
      }
    </button>
    <button
      class="ghost icon"
      aria-label="On a second"
      on.click={playback.go_to(playback.second + 1)}
    >
      <Icon name={icons.step_forward}/>
    </button>
    <span class="clock">{clock(playback.second)}</span>
    <select aria-label="Speed" value={playback.speed} on.change={playback.set_speed(value)}>
      for speed in playback.speeds { <option value="{speed}">"{speed}×"</option> }
    </select>
  </div>
}
