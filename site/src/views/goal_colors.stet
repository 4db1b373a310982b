// Each goal has one color, in the outline, on the floor and on the timeline.
import ../state/baseline
import ../state/bench

// style.css gives each of these its color. A test checks that it has these and no others.
const color_classes: List<Literal> = [
  "goal-0", "goal-1", "goal-2", "goal-3", "goal-4", "goal-5", "goal-6", "goal-7",
]

// Goals are colored in the order of their ids, so that a goal keeps its color when it's moved.
live goal_ids = Set.of(
  (bench.outline.goals() + (baseline.outline?.goals() else [])).map(goal => goal.id)
)
  .keys()
  .sorted()

// With no goal there's no class, which leaves the robot and the narration gray. If there are more
// goals than colors, the colors come round again.
pub fn color_class(goal: Int?) -> Literal {
  id = goal else return ""
  position = @goal_ids.find(id) else return ""
  color_classes[position % color_classes.size]
}
