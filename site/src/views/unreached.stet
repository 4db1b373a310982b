// The actions that no situation gets to.
import ../state/bench
import ../state/editing

pub view UnreachedList() {
  <section class="unreached" aria-label="Never reached">
    <h2>"Never reached"</h2>
    if bench.unreached.is_empty() {
      <p class="muted">"Every action is tried in some situation."</p>
    }
    for found in bench.unreached {
      <button class="plain" on.click={editing.select(found.id)}>
        <strong>{bench.outline.label(found.id)}</strong>
        <small>{found.reason}</small>
      </button>
    }
  </section>
}
