// Under the timeline: the record of actions as a table, and the last edit as a diff.
import fields
import extra/data_table
import extra/diff_view
import widgets/tabs
import ../rules/record { Run }
import ../rules/times { clock }
import ../rules/wording { describe_ending }
import ../state/baseline
import ../state/bench
import ../state/playback
import ../state/stage

table Tab | label: Str {
  record  | "Record of actions"
  edits   | "What was edited"
}

data RecordRow { from: Int, seconds: Int, action: Text, goal: Text, ending: Text }
RecordRow is fields.Fields

pub view Details() {
  var tab = Tab.record

  <section class="details">
    <tabs.Tabs
      id="details"
      aria-label="Details"
      items={Tab.all}
      selected={@tab}
      on.select={@tab = value}
    >
      view label(it) { {it.label} }
    </tabs.Tabs>
    <tabs.Panel id="details">
      match @tab {
        :record => <RecordTable/>
        :edits => <Edits/>
      }
    </tabs.Panel>
  </section>
}

fn record_row(run: Run) -> RecordRow {
  RecordRow {
    from: run.from,
    seconds: run.until - run.from,
    action: run.choice.action.label(),
    goal: bench.outline.label(run.choice.goal),
    ending: describe_ending(run),
  }
}

view RecordTable() {
  live rows = stage.trial.played.record.runs.map(run => record_row(run))
  live columns = [
    data_table.column("from", "Start"),
    data_table.column("action", "Action"),
    data_table.column("goal", "Goal"),
    data_table.column("seconds", "Seconds", numeric: true),
    data_table.column("ending", "Ending"),
  ]
  live table = data_table.table(@rows, row => "{row.from}", @columns)

  <data_table.Table table={@table} label="Record of actions" empty="The robot starts no action.">
    view cell(row, field) {
      if field == "from" {
        <button
          class="link"
          aria-label="Go to {clock(row.from)}"
          aria-current={row.from <= playback.second < row.from + row.seconds}
          on.click={playback.go_to(row.from)}
        >
          {clock(row.from)}
        </button>
      } else {
        "{@table.cell_text(row, field)}"
      }
    }
  </data_table.Table>
  <data_table.Footer table={@table}/>
}

view Edits() {
  if baseline.outline is some(earlier) and earlier.text() != bench.outline.text() {
    <diff_view.Diff
      path="Outline"
      before={earlier.text()}
      after={bench.outline.text()}
      layout={:inline}
    />
  } else {
    <p class="empty">"Edit the outline, and the lines that differ show here."</p>
  }
}
