// What a situation expects, and how each of those came out.
import icons { Icon }
import ../rules/expectation { Expectation, Verdict }
import ../rules/wording { clock }

// `earlier` has the earlier outline's verdicts, and is empty if there's no such outline.
pub view ExpectationList(
  expectations: [Expectation],
  verdicts: [Verdict],
  earlier: [Verdict],
  on.show: Int,
) {
  if expectations.is_empty() { return }

  <ul class="expectations" aria-label="Expectations">
    for index, expected in expectations key index {
      <li>
        <span class="expected">{expected.label()}</span>
        <Outcome verdict={verdicts[index]} earlier={earlier.get(index)} on.show={on.show(value)}/>
      </li>
    }
  </ul>
}

view Outcome(verdict: Verdict, earlier: Verdict?, on.show: Int) {
  <span class="outcome">
    match verdict {
      :met => <span class="met"><Icon name={icons.check}/> "Met"</span>
      :not_tested => <span class="muted">"Not tested"</span>
      :broken(second) => <button class="plain broken" on.click={on.show(second)}>
        "Broken at {clock(second)}"
      </button>
    }
    match (earlier, verdict) {
      (none, _) | (some(:broken(_)), :broken(_)) => {}
      (_, :broken(_)) => <strong class="turn">"Newly broken"</strong>
      (some(:broken(_)), _) => <strong class="turn">"Mended"</strong>
      else => {}
    }
  </span>
}
