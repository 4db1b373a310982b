// The second that the page is showing.
import ./stage

pub const speeds = [1, 4, 10]

var cursor = 0
pub var is_playing = false
pub var speed = 4

pub live last_second = stage.situation.seconds - 1
pub live second = min(@cursor, @last_second)
pub live frame = stage.trial.played.frames[@second]

task advance {
  run while @is_playing

  while @second < @last_second {
    await sleep(1s / @speed)
    @cursor = @second + 1
  }

  @is_playing = false
}

pub fn go_to(second: Int) {
  @is_playing = false
  @cursor = second.clamp(0, @last_second)
}

pub fn show(situation_index: Int, second: Int) {
  stage.choose_situation(situation_index)
  go_to(second)
  Window.scroll_into_view("stage-title")
}

pub fn show_variant(situation_index: Int, value: Int) {
  stage.choose_situation(situation_index, value: value)
  go_to(stage.trial.broken_at() else 0)
  Window.scroll_into_view("stage-title")
}

pub fn play_or_pause() {
  if not @is_playing and @second == @last_second { @cursor = 0 }
  @is_playing = not @is_playing
}

pub fn set_speed(speed: Int) { @speed = speed }
