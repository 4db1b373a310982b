// Says what the last edit changed.
import ../rules/compare { Change }
import ../rules/outline { root_id }
import ../rules/times { clock }
import ../state/baseline
import ../state/bench
import ../state/replays
import ../state/sweeps

pub view Headline() {
  live changed = replays.changes.count(change => change is not none)

  <section class="headline" class.changed={@changed > 0} aria-label="Changes">
    <h2 role="status">
      if baseline.outline is none {
        "Move a line to see what changes"
      } else if @changed == 0 {
        "No decision has changed"
      } else {
        "Decisions changed in {@changed} of {bench.situations.size.with_noun("situation", "situations")}"
      }
    </h2>
    <Problems/>
    if baseline.outline is none {
      <p>"Drag any line of the outline, and every situation is replayed."</p>
    } else {
      <label>
        <input
          type="checkbox"
          role="switch"
          checked={baseline.is_pinned}
          on.change={baseline.set_pinned(checked)}
        />
        "Pin the earlier outline"
      </label>
      <p>
        if baseline.is_pinned {
          "Compared with the pinned outline, whatever you edit."
        } else {
          "Compared with the outline before the last edit."
        }
      </p>
    }
  </section>
}

fn is_broken(index: Int) -> Bool {
  replays.trials[index].broken_at() is not none or sweeps.progress_by_situation[index].breaks()
}

view Problems() {
  live dithering = replays.trials.count(trial => trial.has_rapid_switching())
  live broken = List.filled_by(replays.trials.size, i => is_broken(i)).count(it => it)

  <ul class="problems">
    if @broken > 0 {
      <li class="badge danger">
        "Expectations broken in {@broken.with_noun("situation", "situations")}"
      </li>
    }
    if sweeps.is_checking { <li class="badge">"Checking…"</li> }
    if not replays.unreached.is_empty() {
      <li class="badge">"{replays.unreached.size.with_noun("action", "actions")} never reached"</li>
    }
    if @dithering > 0 {
      <li class="badge warning">
        "Rapid switching in {@dithering.with_noun("situation", "situations")}"
      </li>
    }
  </ul>
}

// The reason is left out of a situation that isn't open, to keep the list short.
pub view FirstChange(change: Change, is_open: Bool, on.show) {
  <button class="plain first-change" on.click={on.show()}>
    <strong>"First change at {clock(change.second)}"</strong>
    <span class="side">"Before"</span> <span class="was">{change.was.label()}</span>
    <span class="side">"Now"</span> <span class="now">{change.now.label()}</span>
    if is_open {
      <span class="reason">
        if change.fork != root_id { "In “{bench.outline.label(change.fork)}”: " }
        {change.reason}
      </span>
    }
  </button>
}
