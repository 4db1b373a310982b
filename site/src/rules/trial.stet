// A trial is one situation replayed, with all that the page reports about it.
import ./findings { Flurry, Stretch, Tally, flurries, stretches, tally }
import ./outline { Outline }
import ./replay { Replay, replay }
import ./situation { Situation }

pub data Trial { played: Replay, held: List<Stretch>, flurries: List<Flurry>, tally: Tally }

pub fn Trial.new(outline: Outline, situation: Situation) -> Trial {
  played = replay(outline.root(), situation)
  held = stretches(played.frames)
  Trial { held, flurries: flurries(held), tally: tally(played.frames), played }
}
