// Edits for a newcomer to try, which are offered while the outline is the sample's.
import icons { Icon }
import ../rules/sample { Experiment }
import ../state/bench
import ../state/editing

// Trees are compared, since the same tree can have its lines listed in several orders.
const sample_tree = sample.workspace().outline.root()

pub view Experiments() {
  if bench.outline.root() != sample_tree { return }

  <section class="experiments" aria-label="Things to try">
    for experiment in Experiment.all {
      <button on.click={editing.set_outline(experiment.outline())}>
        <Icon name={icons.flask_conical}/> {experiment.label}
      </button>
    }
  </section>
}
