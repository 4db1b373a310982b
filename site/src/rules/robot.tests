import ./replay { replay }
import ./sample
import ./situation { Event }

fn world_at(place: Place, battery: Percent = 50, take troubles: List<Trouble> = []) -> World {
  World { robot: Robot { tile: place.tile(), battery }, troubles }
}

fn readings(world: World) -> Text {
  Sensor.all.filter(sensor => world.meets(Condition { sensor })).map(it => it.name).join(" ")
}

test "each sensor reads its own part of the world" {
  expect readings(world_at(:shelf, troubles: [:main_blocked, :no_orders]))
    == "main_blocked at_shelf"
  expect readings(world_at(:dock, battery: 24)) == "battery_low order_waiting at_dock"
  var busy = world_at(:packing, battery: 25, troubles: [:back_blocked, :person_nearby])
  busy.robot.is_carrying = true
  expect readings(busy) == "carrying order_waiting person_nearby back_blocked at_packing"
}

test "a negated condition gives the other answer" (world: World, condition: Condition) {
  negated = Condition { ..condition, expects: not condition.expects }
  expect world.meets(condition) != world.meets(negated)
}

test "a drive fails at the barrier, and not before" {
  var world = world_at(:packing, troubles: [:main_blocked])
  drive = Action.drive(:shelf, :main)
  while world.outlook(drive, 0) == :running { world.robot = world.robot_after(drive) }
  expect world.outlook(drive, 4) == :failed
  expect world.robot == Robot { tile: Tile { x: 4, y: 2 }, battery: 46 }
  expect world.outlook(:drive(:shelf, :back), 0) == :running
}

test "a flat battery can't drive or lift, but can charge" {
  expect world_at(:dock, battery: 0).outlook(:drive(:shelf, :main), 0) == :failed
  expect world_at(:shelf, battery: 0).outlook(:chore(:pick_up, 3), 0) == :failed
  expect world_at(:dock, battery: 0).outlook(:chore(:charge, 5), 0) == :running
}

test "a slippery tote fails a pick-up only as it ends" {
  slippery = world_at(:shelf, troubles: [:slippery_tote])
  expect slippery.outlook(:chore(:pick_up, 3), 2) == :running
  expect slippery.outlook(:chore(:pick_up, 3), 3) == :failed
  expect world_at(:shelf).outlook(:chore(:pick_up, 3), 3) == :succeeded
}

test "charging needs a working dock, and stops when the battery is full" {
  charge = Action.chore(:charge, 20)
  expect world_at(:packing).outlook(charge, 0) == :failed
  expect world_at(:dock, troubles: [:charger_off]).outlook(charge, 5) == :failed
  expect world_at(:dock, battery: 100).outlook(charge, 5) == :succeeded
  expect world_at(:dock).robot_after(charge).battery == 53
  expect world_at(:dock, battery: 99).robot_after(charge).battery == 100
}

test "a leak drains even a robot at rest" {
  expect world_at(:dock).robot_after(none).battery == 50
  expect world_at(:dock, troubles: [:battery_leak]).robot_after(none).battery == 49
}

test "a leak takes its 1% during every action, as well as what that action takes or gives" {
  (action, left) = each(
    (Action.drive(:shelf, :main), 48),
    (Action.chore(:pick_up, 3), 48),
    (Action.chore(:put_down, 3), 48),
    (Action.chore(:charge, 3), 52),
    (Action.chore(:hold_still, 3), 49),
    (Action.chore(:sound_horn, 3), 49),
    (Action.chore(:call_for_help, 3), 49),
  )

  expect world_at(:dock, troubles: [:battery_leak]).robot_after(action).battery == left
}

test "the sample's leaking battery charges from 14% at 0:23 to 38% at 0:35" {
  workspace = sample.workspace()
  played = replay(workspace.outline.root(), workspace.situations[4])
  expect played.record.runs.first_where(run => run.choice.action is :chore(:charge, _))?.from == 23
  expect [23, 35].map(second => Int(played.frames[second].world.robot.battery)) == [14, 38]
}

test "a leak goes on while the robot sounds its horn and holds still" {
  events: List<Event> = [
    Event { trouble: :battery_leak, from: 0, until: 30 },
    Event { trouble: :person_nearby, from: 0, until: 2 },
  ]

  situation = Situation { seconds: 30, battery: 50, start: :packing, events }
  played = replay(sample.workspace().outline.root(), situation)
  expect played.record.runs[..2].map(run => "{run.choice.action.label()}, {run.from}–{run.until}")
    == ["Sound horn for 2 s, 0–2", "Hold still for 4 s, 2–6"]
  expect played.frames[6].world.robot.battery == 44
}
