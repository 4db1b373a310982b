import icons { Icon }
import widgets/dialog
import widgets/toasts
import widgets/tooltips
import ./state/commands
import ./state/files
import ./state/following
import ./state/scripting
import ./state/stage
import ./views/comparison { Headline }
import ./views/details { Details }
import ./views/expectation_form { ExpectationForm }
import ./views/experiments { Experiments }
import ./views/floor_map { FloorMap }
import ./views/help { Help }
import ./views/narration { Narration }
import ./views/outline_pane { OutlinePane }
import ./views/situation_list { SituationList }
import ./views/situation_settings { SituationSettings }
import ./views/sweep_form { SweepForm }
import ./views/timeline { Timeline }
import ./views/toolbar { Toolbar }
import ./views/transport { Transport }
import ./views/unreached { UnreachedList, WorklessList }
import ./views/variant { VariantPanel }

// Reset and Open never replace a person's own work without their saying so.
claim before files.replace_with(workspace, _) {
  files.would_lose_work(workspace) returned false or dialog.confirm returned true
}

view Page() {
  <div class="app" on.keydown={commands.press(event)}>
    <header class="top">
      <h1><Icon name={icons.bot}/> "What the Robot Tries Next"</h1>
      <p class="muted">"Reorder its outline, and see the first decision that changes."</p>
      <Toolbar/>
    </header>
    <OutlinePane/>
    <main class="stage">
      <header id="stage-title">
        <h2>{stage.situation.title()}</h2>
        if stage.variant is none { <SituationSettings/> }
        <Transport/>
        <VariantPanel/>
      </header>
      <FloorMap/>
      <Narration/>
      <Timeline/>
      <Details/>
    </main>
    <aside
      class="report"
      on.wheel={following.stop()}
      on.pointerdown={following.stop()}
      on.keydown={following.stop()}
    >
      <Headline/>
      <div class="report-body">
        <Experiments/> <SituationList/> <UnreachedList/> <WorklessList/>
      </div>
    </aside>
    if commands.shows_help { <Help on.close={commands.show_help(false)}/> }
    match scripting.form {
      none => {}
      some(:expectation(index)) => <ExpectationForm index={index}/>
      some(:sweep) => <SweepForm/>
    }
    <dialog.ConfirmDialog/>
    <toasts.ToastList/>
    <tooltips.Tooltips/>
  </div>
}
