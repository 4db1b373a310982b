// The whole of the open situation, from left to right.
import ../rules/record { Run }
import ../rules/steps { Motor }
import ../rules/times { clock, span }
import ../rules/trial { Trial }
import ../rules/wording { describe_run, short_label }
import ../state/bench
import ../state/playback
import ../state/stage
import ./goal_colors { color_class }
import ./handles { handle_width }
import ./lanes { Bar, Lane, percent }
import ./script { Script }

pub view Timeline() {
  <section class="timeline" aria-label="Timeline" style.--handle-width="{handle_width}px">
    <Ruler/>
    <Script/>
    <h3>"Goal in control"</h3>
    <GoalLanes/>
    if stage.change is not none and stage.baseline_trial is some(earlier) {
      <BeforeLane earlier={earlier}/>
    }
    <h3>"Motors"</h3>
    for motor in Motor.all {
      <Lane label={motor.label}>
        for run in stage.trial.played.record.runs if run.motor() == motor key run.from {
          <RunBar run={run}/>
        }
      </Lane>
    }
    <BatteryLane/>
    <div class="overlay">
      if stage.change is some(change) {
        <span class="since-change" style.left="{percent(change.second)}%"></span>
      }
      <span class="cursor" style.left="{percent(playback.second)}%"></span>
    </div>
  </section>
}

view Ruler() {
  live seconds = stage.situation.seconds
  live spacing = if @seconds > 120 { 60 } else if @seconds > 60 { 15 } else { 10 }

  <div class="ruler">
    for tick in 0..=@seconds / @spacing {
      <span class="tick" style.left="{percent(tick * @spacing)}%">{clock(tick * @spacing)}</span>
    }
    <input
      type="range"
      aria-label="Time"
      aria-valuetext={clock(playback.second)}
      min="0"
      max={@seconds}
      value={playback.second}
      on.input={playback.go_to(value)}
    />
  </div>
}

view GoalLanes() {
  <div class="goal-lanes">
    for goal in bench.outline.goals() {
      <Lane label={goal.step.label()} class="goal-lane {color_class(goal.id)}">
        for stretch in stage.trial.held if stretch.goal == goal.id key stretch.from {
          <Bar from={stretch.from} until={stretch.until} tip={span(stretch.from, stretch.until)}/>
        }
      </Lane>
    }
    <div class="flurries">
      for flurry in stage.trial.flurries key flurry.from {
        <span
          class="flurry"
          style.left="{percent(flurry.from)}%"
          style.width="{percent(flurry.to - flurry.from)}%"
        >
          <small>"Rapid switching"</small>
        </span>
      }
    </div>
  </div>
}

view BeforeLane(earlier: Trial) {
  <Lane label="Before the edit" class="before">
    for stretch in earlier.held key stretch.from {
      goal = earlier.outline.label(stretch.goal)
      <Bar
        from={stretch.from}
        until={stretch.until}
        tip="{goal}, {span(stretch.from, stretch.until)}"
        class="run {color_class(stretch.goal)}"
      >
        <span>{goal}</span>
      </Bar>
    }
  </Lane>
}

view RunBar(run: Run) {
  <Bar
    from={run.from}
    until={run.until}
    tip={describe_run(run)}
    class="run {run.ending.name} {color_class(run.choice.goal)}"
  >
    <span>{short_label(run.choice.action)}</span>
  </Bar>
  if run.stopped_at() > run.until {
    <Bar
      from={run.until}
      until={run.stopped_at()}
      tip="Stopping, {span(run.until, run.stopped_at())}"
      class="stopping"
    />
  }
}

view BatteryLane() {
  live frames = stage.trial.played.frames
  live points =
    List.filled_by(@frames.size, i => "{i},{100 - @frames[i].world.robot.battery}").join(" ")

  <Lane label="Battery" class="battery">
    <svg viewBox="0 0 {@frames.size} 100" preserveAspectRatio="none" aria-hidden="true">
      <polygon points="0,100 {@points} {@frames.size - 1},100"/>
      <polyline points={@points}/>
    </svg>
  </Lane>
}
