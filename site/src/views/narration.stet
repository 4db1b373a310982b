// Says who holds control at the second that's showing, and what that interrupts.
import ../rules/narration { narrate }
import ../state/bench
import ../state/playback
import ../state/stage
import ./goal_colors { color_class }

pub view Narration() {
  live path = playback.frame.visit.control().map(id => bench.outline.label(id))

  <div
    class="narration {color_class(playback.frame.goal())}"
    aria-live={if playback.is_playing { "off" } else { "polite" }}
  >
    <p class="control">
      if @path.is_empty() { "Nothing holds control" } else { {@path.join(" › ")} }
    </p>
    <p class="story">{narrate(bench.outline, stage.trial.played, playback.second).join(" ")}</p>
  </div>
}
