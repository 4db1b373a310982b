// What the robot senses, and what its actions do to it.
import ./floor { Aisle, Place, Tile, aisle_crossed, next_tile }
import ./situation { Percent, Situation, Trouble }
import ./steps { Action, Chore, Condition, Sensor }

pub const charge_per_second = 3

pub type Outcome = running | succeeded | failed

pub data Robot { tile: Tile, battery: Percent, is_carrying: Bool = false, delivered: Int = 0 }

// All that a decision can depend on, at one second.
pub data World { robot: Robot, troubles: List<Trouble> = [] }

pub fn Robot.new(situation: Situation) -> Robot {
  Robot { tile: situation.start.tile(), battery: situation.battery }
}

pub fn World.is_blocked(self, aisle: Aisle) -> Bool {
  @troubles.has(if aisle == :main { Trouble.main_blocked } else { Trouble.back_blocked })
}

fn World.is_at(self, place: Place) -> Bool { @robot.tile == place.tile() }

pub fn World.meets(self, condition: Condition) -> Bool {
  claim result == (senses(self, condition) == condition.expects)

  reading = match condition.sensor {
    :battery_low => @robot.battery < condition.percent
    :carrying => @robot.is_carrying
    :order_waiting => not @troubles.has(:no_orders)
    :person_nearby => @troubles.has(:person_nearby)
    :main_blocked => @is_blocked(:main)
    :back_blocked => @is_blocked(:back)
    :at_dock => @is_at(:dock)
    :at_packing => @is_at(:packing)
    :at_shelf => @is_at(:shelf)
  }

  reading == condition.expects
}

// Each sensor reads the one thing that its label names.
spec fn senses(world: World, condition: Condition) -> Bool {
  (robot, troubles) = (world.robot, world.troubles)
  match condition.sensor {
    :battery_low => robot.battery < condition.percent
    :carrying => robot.is_carrying
    :order_waiting => not troubles.has(:no_orders)
    :person_nearby => troubles.has(:person_nearby)
    :main_blocked => troubles.has(:main_blocked)
    :back_blocked => troubles.has(:back_blocked)
    :at_dock => robot.tile == Place.dock.tile()
    :at_packing => robot.tile == Place.packing.tile()
    :at_shelf => robot.tile == Place.shelf.tile()
  }
}

// Says how an action stands after `worked` seconds of it. With 0, that's whether it can start.
pub fn World.outlook(self, action: Action, worked: Int) -> Outcome {
  claim (result == :failed) == has_cause_to_fail(self, action, worked)
  claim if result != :failed { (result == :succeeded) == is_done(self, action, worked) }

  match action {
    :drive(place, aisle) => @drive_outlook(place, aisle)
    :chore(chore, seconds) if worked >= seconds => {
      if chore == :pick_up and @troubles.has(:slippery_tote) { :failed } else { :succeeded }
    }
    :chore(chore, _) if not @allows(chore) => :failed
    :chore(:charge, _) if @robot.battery == 100 => :succeeded
    :chore(_, _) => :running
  }
}

// These are all the reasons for which an action fails, as the page describes them.
spec fn has_cause_to_fail(world: World, action: Action, worked: Int) -> Bool {
  (robot, troubles) = (world.robot, world.troubles)
  match action {
    :drive(place, aisle) => next_tile(robot.tile, place, aisle) is some(next)
      and (robot.battery == 0 or is_barred(world, next))
    :chore(:pick_up, seconds) => if worked < seconds {
      robot.battery == 0 or robot.tile != Place.shelf.tile() or robot.is_carrying
    } else {
      troubles.has(:slippery_tote)
    }
    :chore(:put_down, seconds) => worked < seconds
      and (robot.battery == 0 or robot.tile != Place.packing.tile() or not robot.is_carrying)
    :chore(:charge, seconds) =>
      worked < seconds and (robot.tile != Place.dock.tile() or troubles.has(:charger_off))
    :chore(:hold_still | :sound_horn | :call_for_help, _) => false
  }
}

// A barrier stands between the robot and this tile beside it.
pub spec fn is_barred(world: World, next: Tile) -> Bool {
  match aisle_crossed(world.robot.tile, next) {
    some(:main) => world.troubles.has(:main_blocked)
    some(:back) => world.troubles.has(:back_blocked)
    none => false
  }
}

spec fn is_done(world: World, action: Action, worked: Int) -> Bool {
  match action {
    :drive(place, aisle) => next_tile(world.robot.tile, place, aisle) is none
    :chore(chore, seconds) => worked >= seconds or (chore == :charge and world.robot.battery == 100)
  }
}

fn World.drive_outlook(self, place: Place, aisle: Aisle) -> Outcome {
  next = next_tile(@robot.tile, place, aisle) else return :succeeded
  meets_barrier = aisle_crossed(@robot.tile, next) is some(crossed) and @is_blocked(crossed)
  if meets_barrier or @robot.battery == 0 { :failed } else { :running }
}

fn World.allows(self, chore: Chore) -> Bool {
  has_power = @robot.battery > 0
  match chore {
    :pick_up => has_power and @is_at(:shelf) and not @robot.is_carrying
    :put_down => has_power and @is_at(:packing) and @robot.is_carrying
    :charge => @is_at(:dock) and not @troubles.has(:charger_off)
    :hold_still | :sound_horn | :call_for_help => true
  }
}

// A tote changes hands only when the action has run to its end.
pub fn Robot.complete(edit self, action: Action) {
  match action {
    :chore(:pick_up, _) => @is_carrying = true
    :chore(:put_down, _) => {
      @is_carrying = false
      @delivered += 1
    }
    else => {}
  }
}

// Returns the robot a second later, having spent that second on `action`.
pub fn World.robot_after(self, action: Action?) -> Robot {
  claim result.is_carrying == @robot.is_carrying and result.delivered == @robot.delivered
  claim if result.battery > @robot.battery { action is some(:chore(:charge, _)) }
  claim if action is not some(:drive(_, _)) { result.tile == @robot.tile }
  claim if action is some(:drive(place, aisle)) {
    result.tile == (next_tile(@robot.tile, place, aisle) else @robot.tile)
  }

  var robot = @robot
  if action is some(:drive(place, aisle)) {
    robot.tile = next_tile(robot.tile, place, aisle) else robot.tile
  }

  leak = if @troubles.has(:battery_leak) { 1 } else { 0 }
  robot.battery = (robot.battery + battery_change(action) - leak).clamp(0, 100)
  robot
}

// Whatever the robot is doing, a second with a leak ends as a second without one would from 1%
// less. An empty battery loses that 1% from what it gains.
pub proof fn a_leak_takes_one_percent(world: World, action: Action?) {
  require world.troubles.has(:battery_leak)

  robot = world.robot
  claim world.robot_after(action).battery
    == if robot.battery > 0 {
      World { robot: Robot { ..robot, battery: robot.battery - 1 } }.robot_after(action).battery
    } else {
      max(World { robot }.robot_after(action).battery - 1, 0)
    }
}

fn battery_change(action: Action?) -> Int {
  match action {
    some(:chore(:charge, _)) => charge_per_second
    some(:drive(_, _) | :chore(:pick_up | :put_down, _)) => -1
    else => 0
  }
}
