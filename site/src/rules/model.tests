// Compares replays with a second interpreter that's written in the usual way for behavior trees:
// each line keeps its own state, which is wiped when the line ends or is passed over.
import random
import ./drawn { Edit, Script, drawn_expectations, drawn_outline, drawn_situation, sample_after }
import ./expectation { Expectation, Response, Verdict }
import ./findings { InnerFlurry, Tally }
import ./outline { Outline, root_id }
import ./record { Ending }
import ./replay { replay }
import ./robot { Outcome, Robot, World }
import ./sample
import ./situation { Event, Situation }
import ./steps { Action, Branch, Motor, Step }
import ./trial { Trial, never_reached, never_working }

data State { child: Int = 0, failures: Int = 0, seconds_held: Int = 0 }
data Job { id: Int, action: Action, worked: Int = 0 }

data Model {
  outline: Outline,
  world: World,
  states: Map<Int, State> = Map(),
  kept: Map<Int, State> = Map(),
  job: Job? = none,
  report: (Int, Outcome)? = none,
  wanted: Job? = none,
  busy_until: Map<Motor, Int> = Map(),
  log: List<(Int, Int, Ending)> = [],
  tried: Set<Int> = Set(),
  inner_switches: List<(Int, Int)> = [],
  expired: List<Int> = [],
}

fn Model.tick(edit self, id: Int, step: Step) -> Outcome {
  @tried.add(id)
  match step {
    :check(condition) => if @world.meets(condition) { :succeeded } else { :failed }
    :branch(branch) => @tick_against_clock(id, branch)
    :act(action) => {
      if @report is some((reporter, outcome)) and reporter == id { return outcome }
      outcome = @world.outlook(action, 0)
      if outcome == :running { @wanted = Job { id, action } }
      outcome
    }
  }
}

// A branch that would go on, and has had all its seconds, is wiped with all that it holds.
fn Model.tick_against_clock(edit self, id: Int, branch: Branch) -> Outcome {
  seconds_held = @states.get(id)?.seconds_held else 0
  outcome = @tick_branch(id, branch)
  if outcome != :running { return outcome }
  if branch.limit is some(limit) and seconds_held == limit {
    for line in @outline.lines_from(id) { _ = @kept.swap_remove(line.id) }
    @wanted = none
    @expired.push(id)
    return :failed
  }

  @kept.get_or_insert(id, State {}).seconds_held = seconds_held + 1
  :running
}

fn Model.tick_branch(edit self, id: Int, branch: Branch) -> Outcome {
  state = @states.get(id) else State {}
  children = @outline.children(id)
  start = if branch.rechecks and branch.flow != :retry { 0 } else { state.child }
  for child in start..children.size {
    match (branch.flow, @tick(children[child].id, children[child].step)) {
      (_, :running) => {
        @kept[id] = State { ..state, child }
        return :running
      }
      (:fallback, :succeeded) => return :succeeded
      (:retry, :failed) if state.failures + 1 < branch.tries => {
        @kept[id] = State { failures: state.failures + 1 }
        return :running
      }
      (:sequence | :retry, :failed) => return :failed
      else => {}
    }
  }

  if branch.flow == :fallback { :failed } else { :succeeded }
}

// The log has each job's line, how many seconds it worked, and how it ended.
fn Model.end_job(edit self, ending: Ending) {
  if @job.take() is some(job) { @log.push((job.id, job.worked, ending)) }
}

fn Model.end_job_if_over(edit self) {
  @report = none
  job = @job else return
  outcome = @world.outlook(job.action, job.worked)
  if outcome == :running { return }
  if outcome == :succeeded { @world.robot.complete(job.action) }
  @report = (job.id, outcome)
  @end_job(if outcome == :succeeded { :succeeded } else { :failed })
}

// Returns the line that works during this second.
fn Model.live(edit self, second: Int) -> Int? {
  @end_job_if_over()
  @wanted = none
  @expired = []
  _ = @tick_branch(root_id, Branch { flow: :fallback, rechecks: true })
  @states = replace(edit @kept, Map())

  if @job is some(job) and @wanted?.id != job.id {
    braking = match job.action {
      :drive(_, _) => 1
      :chore(chore, _) => if chore.motor == :lift { 2 } else { 0 }
    }

    @busy_until[job.action.motor()] = second + braking
    path = @outline.path_to(job.id)
    is_out_of_time = @expired.any(id => path.has(id))
    @end_job(if is_out_of_time { :out_of_time } else { :interrupted })
    goal = path[0]
    if @goal() == goal and not is_out_of_time { @inner_switches.push((goal, second)) }
  }

  if @job is none
      and @wanted is some(job)
      and (@busy_until.get(job.action.motor()) else 0) <= second {
    @job = job
  }

  if edit @job is some(job) { job.worked += 1 }
  @world.robot = @world.robot_after(@job?.action)
  @job?.id
}

fn Model.goal(self) -> Int? { @outline.goals()[(try @states.get(root_id)).child].id }

// What the model did in one second, for the report.
data Sighting { goal: Int?, battery: Int, is_close_call: Bool, work: Action? }

fn expect_agreement(outline: Outline, situation: Situation) {
  trial = Trial(outline, situation)
  played = trial.played
  var model = Model { outline, world: World { robot: Robot(situation) } }, seen = List<Sighting>()
  for second, frame in played.frames {
    expect model.world.robot.tile == frame.world.robot.tile
    expect model.world.robot.battery == frame.world.robot.battery
    model.world.troubles = situation.troubles_at(second)
    battery: Int = copy model.world.robot.battery
    working = model.live(second)
    is_close_call =
      model.job?.action is some(:drive(_, _)) and model.world.troubles.has(:person_nearby)
    seen.push(Sighting { goal: model.goal(), battery, is_close_call, work: model.job?.action })

    recorded = played.record.runs.filter(run => run.from <= second < run.until)
    expect recorded.map(run => run.choice.id) == if working is some(id) { [id] } else { [] }
    expect model.wanted?.id == frame.choice?.id
    expect model.expired == frame.out_of_time()
    expect working == if frame.is_working { frame.choice?.id } else { none }
    expect model.world.robot.delivered == frame.world.robot.delivered
    expect model.world.robot.is_carrying == frame.world.robot.is_carrying
  }

  model.end_job(:unfinished)
  expect model.log
    == played.record.runs.map(run => (run.choice.id, run.until - run.from, run.ending))
  expect_true_report(trial, model, seen)
  expect trial.verdicts
    == situation.expectations.map(it => model_verdict(it, situation, model.world.robot, seen))
}

fn model_verdict(
  expected: Expectation,
  script: Situation,
  last: Robot,
  seen: [Sighting],
) -> Verdict {
  seconds = List.filled_by(seen.size, second => Int(second))
  breaches: List<Int> = match expected {
    :delivers(totes) => if last.delivered >= totes { [] } else { [script.seconds - 1] }
    :battery_above(percent) => seconds.filter(second => not (seen[second].battery > percent))
    :no_close_call => seconds.filter(second => seen[second].is_close_call)
    :responds(response) => return watch_deadlines(response, script.events, seen)
  }

  :broken(breaches.min() else return :met)
}

// Each beginning that's in the script sets an alarm, and the action turns them all off.
fn watch_deadlines(response: Response, events: [Event], seen: [Sighting]) -> Verdict {
  own = events.filter(it => it.trouble == response.trouble and it.from < it.until)
  beginnings = own.map(it => it.from).filter(at => not own.any(it => it.from < at <= it.until))
  var alarms = List<Int>(), has_answered = false
  for second, sighting in seen {
    if beginnings.any(at => at == second) { alarms.push(second + response.seconds) }
    if sighting.work is some(:chore(chore, _))
        and chore == response.chore
        and not alarms.is_empty() {
      has_answered = true
      alarms.clear()
    }

    if alarms.has(second) { return :broken(second) }
  }

  if has_answered { :met } else { :not_tested }
}

fn expect_true_report(trial: Trial, model: Model, seen: [Sighting]) {
  never_tried = model.outline.lines.filter(it => it.step is :act(_) and not model.tried.has(it.id))
  expect never_reached(trial.outline, [trial]).map(it => it.id).sorted()
    == never_tried.map(it => it.id).sorted()
  never_worked = model.outline.lines.filter(
    it => it.step is :act(_) and model.tried.has(it.id) and model.log.all(job => job.0 != it.id)
  )
  expect never_working(trial.outline, [trial]).map(it => it.id).sorted()
    == never_worked.map(it => it.id).sorted()

  expect trial.tally == Tally {
    delivered: model.world.robot.delivered,
    lowest_battery: seen.map(it => it.battery).min() else 0,
    flat_at: seen.find_where(it => it.battery == 0).map(it => Int(it)),
    close_calls: seen.count(it => it.is_close_call),
  }

  var switches = List<Int>(), latest: Int? = none
  for second, sighting in seen {
    expect trial.held.first_where(it => it.from <= second < it.until)?.goal == sighting.goal
    if sighting.goal is none { continue }
    if latest is not none and latest != sighting.goal { switches.push(second) }
    latest = sighting.goal
  }

  windows = switches.filter(start => switches.count(it => start <= it <= start + 15) >= 4)
  rapid = switches.filter(second => windows.any(start => start <= second <= start + 15))
  expect trial.flurries.flat_map(flurry => switches.filter(it => flurry.from <= it <= flurry.to))
    == rapid
  expect trial.flurries.sum(flurry => flurry.switches) == rapid.size
  expect trial.inner_flurries == spells_inside_goals(model.inner_switches)
}

// Each switch has its goal and its second. One continues a spell if some rapid window has both it
// and that spell's last switch.
fn spells_inside_goals(switches: [(Int, Int)]) -> List<InnerFlurry> {
  var spells = List<InnerFlurry>()
  for (goal, second) in switches {
    own = switches.filter(it => it.0 == goal).map(it => it.1)
    windows = own.filter(
      start => start <= second <= start + 15 and own.count(it => start <= it <= start + 15) >= 4
    )
    if spells.find_last_where(it => it.goal == goal and windows.any(start => start <= it.to))
        is some(at) {
      spells[at].to = second
      spells[at].switches += 1
    } else if not windows.is_empty() {
      spells.push(InnerFlurry { goal, from: second, to: second, switches: 1 })
    }
  }

  spells
}

test "the sample's replays agree with the model" {
  workspace = sample.workspace()
  for situation in workspace.situations { expect_agreement(workspace.outline, situation) }
}

test "so do the three edits that the page offers, over the longest time" {
  outline = each(sample.Experiment.all).outline()
  for situation in sample.workspace().situations {
    expect_agreement(outline, Situation { ..situation, seconds: 240 })
  }
}

test "any outline in any situation agrees with the model" (edits: List<Edit>, script: Script) {
  expect_agreement(sample_after(edits), script.situation())
}

test "outlines and situations of every size agree with the model" (seed: u32) {
  var rng = random.new(seed)
  situation = Situation { ..drawn_situation(edit rng), expectations: drawn_expectations(edit rng) }
  expect_agreement(drawn_outline(edit rng), situation)
  expect_agreement(sample.workspace().outline, situation)
}

// Drawn outlines seldom dither inside a goal. The sample does, once its fallbacks recheck.
test "so does the sample with every fallback rechecking, in many situations" {
  var outline = sample.workspace().outline
  for line in copy outline.lines {
    if line.step is :branch(branch) and branch.flow == :fallback {
      outline.rewrite(line.id, :branch(Branch { ..branch, rechecks: true }))
    }
  }

  var rng = random.new(1), goals = Set<Int>()
  for _ in 0..60 {
    situation = drawn_situation(edit rng)
    expect_agreement(outline, situation)
    for flurry in Trial(outline, situation).inner_flurries { goals.add(flurry.goal) }
  }

  expect goals.size == 3
}

// A robot that was stuck or flat by then would agree with the model, and show nothing.
test "drawn robots still wait for motors, and end actions in every way, late in a situation" {
  var rng = random.new(1), endings = Set<Ending>(), waits = 0
  for _ in 0..40 {
    played = replay(drawn_outline(edit rng).root(), drawn_situation(edit rng))
    for run in played.record.runs.filter(it => it.until >= 200) { endings.add(run.ending) }
    waits += played.frames.count(
      frame => frame.visit.second >= 200 and frame.choice is not none and not frame.is_working
    )
  }

  expect endings == Set.of(Ending.all) and waits > 0
}
