// A trial is one situation replayed, with all that the page reports about it.
import ./compare { Change, Side, explain, first_change }
import ./findings { Flurry, Stretch, Tally, flurries, reached_lines, stretches, tally }
import ./outline { Outline }
import ./replay { Replay, replay }
import ./situation { Situation }

pub data Trial {
  outline: Outline,
  played: Replay,
  held: List<Stretch>,
  flurries: List<Flurry>,
  tally: Tally,
  reached: Set<Int>,
}

pub fn Trial.new(outline: Outline, situation: Situation) -> Trial {
  played = replay(outline.root(), situation)
  held = stretches(played.frames)
  Trial {
    outline,
    held,
    flurries: flurries(held),
    tally: tally(played.frames),
    reached: reached_lines(played),
    played,
  }
}

// `earlier` is a trial of another outline in the same situation.
pub fn Trial.change_from(self, earlier: Trial) -> Change? {
  second = try first_change(earlier.played.frames, @played.frames)
  explain(earlier.side(second), @side(second))
}

fn Trial.side(self, second: Int) -> Side {
  Side { outline: @outline, frame: @played.frames[second] }
}
