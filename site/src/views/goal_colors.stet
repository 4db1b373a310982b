// Each goal has one color, in the outline, on the floor and on the timeline.
import ../state/baseline
import ../state/bench

// Goals are colored in the order of their ids, so that a goal keeps its color when it's moved.
live goal_ids = Set.of(
  (bench.outline.goals() + (baseline.outline?.goals() else [])).map(goal => goal.id)
)
  .keys()
  .sorted()

pub fn hue(goal: Int?) -> Int? { try @goal_ids.find(try goal) % 8 }
