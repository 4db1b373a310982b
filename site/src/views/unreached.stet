// The actions that no situation gets to, and those that are tried but never get to work.
import ../state/bench
import ../state/editing
import ../state/replays

pub view UnreachedList() {
  <section class="unreached" aria-label="Never reached">
    <h2>"Never reached"</h2>
    if replays.unreached.is_empty() {
      <p class="muted">"Every action is tried in some situation."</p>
    }
    for found in replays.unreached {
      <button class="plain" on.click={editing.select(found.id)}>
        <strong>{bench.outline.label(found.id)}</strong>
        <small>{found.reason}</small>
      </button>
    }
  </section>
}

pub view WorklessList() {
  if replays.workless.is_empty() { return }

  <section class="workless" aria-label="Tried, but never gets to work">
    <h2>"Tried, but never gets to work"</h2>
    for line in replays.workless {
      <button class="plain" on.click={editing.select(line.id)}>
        <strong>{line.step.label()}</strong>
      </button>
    }
  </section>
}
