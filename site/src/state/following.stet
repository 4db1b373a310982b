// After an edit of the outline, the report scrolls to the open card. Sweeps finish later and change
// the cards' heights, so it goes on following that card until the person turns to the report.
import ./bench
import ./stage
import ./sweeps

// In a narrower window, style.css puts the report under the timeline.
const beside_the_floor = "(width >= 1150px)"

var is_following = false

pub fn start() { @is_following = true }

pub fn stop() { @is_following = false }

task show_open_card {
  run while @is_following
  restart on bench.outline, stage.situation_index, sweeps.progress_by_situation

  await next_draw()
  if not Window.matches_media(beside_the_floor) { return }

  // If the card is too tall, its name and first change matter most.
  Window.scroll_into_view("card-{stage.situation_index}")
  Window.scroll_into_view("card-name-{stage.situation_index}")
}
