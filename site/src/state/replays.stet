// Every saved situation, replayed with the present outline and the earlier one, for the report.
import ../rules/trial { Trial, never_reached, never_working }
import ./baseline
import ./bench

pub live trials = bench.situations.map(situation => Trial(bench.outline, situation))

pub live unreached = never_reached(bench.outline, @trials)
pub live workless = never_working(bench.outline, @trials)

pub live baseline_trials = if baseline.outline is some(earlier) {
  bench.situations.map(situation => Trial(earlier, situation))
} else {
  []
}

pub live changes =
  List.filled_by(@trials.size, i => @trials[i].change_from(try @baseline_trials.get(i)))
