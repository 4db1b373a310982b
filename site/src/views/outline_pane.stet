// The outline, with each line's standing at the second that's showing.
import icons { Icon }
import extra/tree_view
import extra/viewers/trees
import ../rules/outline { Line, parent_key }
import ../rules/standing { Standing, standing }
import ../rules/steps { Step }
import ../rules/wording { describe_standing }
import ../state/bench
import ../state/playback

pub view OutlinePane() {
  live content = trees.from_records(bench.outline.lines, tree_item, line => parent_key(line.parent))
  live tree = tree_view.tree(@content)

  <section class="outline" aria-label="Outline">
    <header>
      <h2>"Outline"</h2>
      <p class="muted">"Every second, the robot tries its goals from the top."</p>
    </header>
    <tree_view.Rows tree={@tree} label="Lines" class="lines">
      view row(it) {
        <tree_view.TreeRow tree={@tree} row={it}><LineText row={it}/></tree_view.TreeRow>
      }
    </tree_view.Rows>
  </section>
}

fn tree_item(line: Line) -> trees.Item {
  is_branch = line.step is :branch(_)
  trees.Item { id: "{line.id}", label: line.step.label(), is_branch, starts_open: true }
}

view LineText(row: tree_view.Row) {
  line = bench.outline.line(row.id.to_int() else return) else return
  state = standing(bench.outline, bench.trial.played, playback.second, line.id)

  <span
    class="line goal-{bench.hue(bench.outline.path_to(line.id).first()) else 0}"
    class.goal={row.depth == 0}
    class.in-control={state == :in_control}
    class.interrupted={state == :interrupted}
    class.untried={state == :untried}
  >
    <span class="kind"><StepIcon step={line.step}/></span>
    <span class="words">{line.step.label()}</span>
    if line.step is :branch(branch) { <small>{branch.manner()}</small> }
    <Mark state={state}/>
  </span>
}

pub view StepIcon(step: Step) {
  match step {
    :check(_) => <Icon name={icons.eye}/>
    :act(:drive(_, _)) => <Icon name={icons.navigation}/>
    :act(:chore(_, _)) => <Icon name={icons.timer}/>
    :branch(branch) => match branch.flow {
      :sequence => <Icon name={icons.list_ordered}/>
      :fallback => <Icon name={icons.split}/>
      :retry => <Icon name={icons.repeat}/>
    }
  }
}

view Mark(state: Standing) {
  <span
    class="mark"
    role="img"
    aria-label={describe_standing(state)}
    data-tip={describe_standing(state)}
  >
    match state {
      :untried => {}
      :in_control => <Icon name={icons.play}/>
      :interrupted => <Icon name={icons.octagon_pause} class="danger"/>
      :succeeded(_) => <Icon name={icons.check} class="success"/>
      :failed(_) => <Icon name={icons.x} class="danger"/>
    }
  </span>
}
