// The outline, with each line's standing at the second that's showing.
import browser
import icons { Icon }
import extra/tree_view
import extra/tree_view/movable
import ../rules/standing { Standing, standing }
import ../rules/wording { describe_standing }
import ../state/bench
import ../state/commands
import ../state/editing
import ../state/playback
import ../state/replays
import ../state/stage
import ./add_line_menu { AddLineMenu }
import ./goal_colors { color_class }
import ./inspector { Inspector, Nudge }
import ./step_icon { StepIcon }

pub view OutlinePane() {
  live selected_key: Text? = editing.selected.map(line => "{line.id}")
  live tree = tree_view.tree(
    editing.tree,
    selected: @selected_key,
    selects_branches: true,
    on.select: editing.select(editing.id_of(value)),
  )

  <section class="outline" aria-label="Outline">
    <header>
      <h2>"Outline"</h2>
      <AddLineMenu/>
      <p class="muted">"Every second, the robot tries its goals from the top."</p>
    </header>
    if bench.outline.lines.is_empty() {
      <p class="empty">"The outline is empty. Add a goal to begin."</p>
    }
    <movable.Movable
      tree={@tree}
      label="Lines"
      class="lines"
      on.move={editing.move(value)}
      on.mount={commands.take_keys_before(element)}
    >
      view text(row) { <LineText row={row}/> }
      view buttons(row) {
        id = editing.id_of(row.id)
        <Nudge id={id} step={:up} label="Move {row.label} up"><Icon name={icons.arrow_up}/></Nudge>
        <Nudge id={id} step={:down} label="Move {row.label} down">
          <Icon name={icons.arrow_down}/>
        </Nudge>
      }
    </movable.Movable>
    if editing.selected is some(line) { <Inspector key={line.id} line={line}/> }
  </section>
}

view LineText(row: tree_view.Row) {
  line = bench.outline.line(editing.id_of(row.id)) else return
  state = standing(stage.trial.played, playback.second, line.id)

  // A variant may try an action that no saved situation does.
  is_unreached =
    replays.unreached.any(it => it.id == line.id) and not stage.trial.reached.has(line.id)

  <span
    class="line {color_class(bench.outline.path_to(line.id).first())}"
    class.goal={row.depth == 0}
    class.in-control={state == :in_control}
    class.interrupted={state is :interrupted | :cut_short}
    class.untried={state == :untried}
  >
    <span class="kind"><StepIcon step={line.step}/></span>
    <span class="words">{line.step.label()}</span>
    if line.step is :branch(branch) {
      if branch.limit_label() is some(limit) {
        <small class="limited"><span>"{branch.manner()},"</span> " " <span>{limit}</span></small>
      } else {
        <small>{branch.manner()}</small>
      }
    }
    <ChangeBadge id={line.id}/>
    if is_unreached {
      <span
        class="mark never"
        role="img"
        aria-label="never reached"
        data-tip="never reached in any situation"
      >
        <Icon name={icons.circle_off}/>
      </span>
    } else {
      <Mark state={state}/>
    }
  </span>
}

// At the first change, this marks the line that held control before, and the one that does now.
view ChangeBadge(id: Int) {
  if stage.change?.second != playback.second { return }

  before = stage.baseline_trial?.played.frames[playback.second].visit.control().last()

  if playback.frame.visit.control().last() == id {
    <span class="change-badge">"now"</span>
  } else if before == id {
    <span class="change-badge was">"before"</span>
  }
}

view Mark(state: Standing) {
  <span
    class="mark"
    role="img"
    aria-label={describe_standing(state)}
    data-tip={describe_standing(state)}
  >
    match state {
      :untried => {}
      :in_control => <Icon name={icons.play}/>
      :interrupted | :cut_short => <Icon name={icons.octagon_pause} class="danger"/>
      :succeeded(_) => <Icon name={icons.check} class="success"/>
      :failed(_) => <Icon name={icons.x} class="danger"/>
      :out_of_time(_) => <Icon name={icons.alarm_clock} class="danger"/>
    }
  </span>
}
