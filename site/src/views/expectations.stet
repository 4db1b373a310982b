// What a situation expects, and how each of those came out.
import icons { Icon }
import ../rules/expectation { Expectation, Verdict }
import ../rules/times { clock }
import ../state/scripting

// `earlier` has the earlier outline's verdicts, and is empty if there's no such outline.
pub view ExpectationList(
  expectations: [Expectation],
  verdicts: [Verdict],
  earlier: [Verdict],
  can_edit: Bool = false,
  on.show: Int,
) {
  if expectations.is_empty() { return }

  <ul class="expectations" aria-label="Expectations">
    for index, expected in expectations key index {
      <li>
        <div class="judged">
          <span class="expected">{expected.label()}</span>
          <VerdictLabel
            verdict={verdicts[index]}
            earlier={earlier.get(index)}
            on.show={on.show(value)}
          />
        </div>
        if can_edit {
          <EditButtons
            name={expected.label()}
            on.edit={scripting.open_form(:expectation(index))}
            on.remove={scripting.remove_expectation(index)}
          />
        }
      </li>
    }
  </ul>
}

pub view EditButtons(name: Str, on.edit, on.remove) {
  <span class="edit-buttons">
    <button class="ghost icon small" aria-label="Edit {name}" on.click={on.edit()}>
      <Icon name={icons.pencil}/>
    </button>
    <button class="ghost icon small" aria-label="Remove {name}" on.click={on.remove()}>
      <Icon name={icons.x}/>
    </button>
  </span>
}

view VerdictLabel(verdict: Verdict, earlier: Verdict?, on.show: Int) {
  <span class="verdict">
    match verdict {
      :met => <span class="met"><Icon name={icons.check}/> "Met"</span>
      :not_tested => <span class="muted">"Not tested"</span>
      :broken(second) => <button class="plain broken" on.click={on.show(second)}>
        "Broken at {clock(second)}"
      </button>
    }
    match (earlier, verdict) {
      (none, _) | (some(:broken(_)), :broken(_)) => {}
      (_, :broken(_)) => <strong class="turn">"Newly broken"</strong>
      (some(:broken(_)), _) => <strong class="turn">"Mended"</strong>
      else => {}
    }
  </span>
}
