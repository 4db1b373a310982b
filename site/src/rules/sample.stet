// The robot and the situations that the page starts with.
import ./expectation { Response }
import ./floor { Place }
import ./notation { chore, drive, fallback, retry, sequence, when }
import ./outline { Node, Outline, root_id }
import ./situation { Event, Second, Situation, Trouble }
import ./steps { Branch }
import ./workspace { Workspace }

pub fn workspace() -> Workspace {
  Workspace { outline: Outline(goals()), situations: situations() }
}

fn goals() -> List<Node> {
  pick_or_ask = [retry("Grip", 3, [chore(:pick_up, 3)]), chore(:call_for_help, 5)]
  [
    sequence("Give way", [when(:person_nearby), chore(:sound_horn, 2), chore(:hold_still, 4)]),
    sequence("Recharge", [
      when(:battery_low, percent: 20),
      fallback("Reach the dock", either_aisle(:dock)),
      chore(:charge, 20),
    ]),
    sequence("Deliver", [
      when(:carrying),
      fallback("Reach packing", either_aisle(:packing)),
      chore(:put_down, 2),
    ]),
    sequence("Fetch", [
      when(:order_waiting),
      fallback("Reach the shelf", either_aisle(:shelf)),
      fallback("Get a tote", pick_or_ask),
    ]),
  ]
}

fn either_aisle(place: Place) -> List<Node> { [drive(place), drive(place, aisle: :back)] }

fn situations() -> List<Situation> {
  [
    // The robot reaches the dock with 1% left, so almost any delay strands it.
    Situation {
      name: "Blocked aisle, low battery",
      battery: 32,
      events: [event(:main_blocked, 10, 44), event(:person_nearby, 70, 74)],
      expectations: [:battery_above(0)],
    },
    Situation {
      name: "Ordinary shift",
      events: [event(:no_orders, 40, 55)],
      expectations: [:delivers(3)],
    },
    Situation {
      name: "People on the floor",
      events: [event(:person_nearby, 15, 19), event(:person_nearby, 58, 64)],
      expectations: [
        :no_close_call,
        :responds(Response { chore: :hold_still, seconds: 2, trouble: :person_nearby }),
      ],
    },
    Situation { name: "Slippery totes", battery: 75, events: [event(:slippery_tote, 0, 30)] },
    Situation {
      name: "Leaking battery",
      battery: 55,
      events: [event(:battery_leak, 5, 35), event(:main_blocked, 48, 64)],
    },
  ]
}

fn event(trouble: Trouble, from: Second, until: Second) -> Event { Event { trouble, from, until } }

pub table Experiment | label: Str {
  deliver_first      | "Put Deliver above Recharge"
  recheck_battery    | "Make Recharge recheck the battery"
  charge_first       | "Charge before reaching the dock"
}

// Returns the sample's outline with this one edit.
pub fn Experiment.outline(self) -> Outline {
  var outline = Outline(goals())
  recharge = id_of(outline, "Recharge")
  match self {
    :deliver_first => outline.move(id_of(outline, "Deliver"), root_id, recharge)
    :recheck_battery => outline.rewrite(recharge, :branch(Branch {
      flow: :sequence,
      name: "Recharge",
      rechecks: true,
    }))
    :charge_first =>
      outline.move(id_of(outline, "Charge for 20 s"), recharge, id_of(outline, "Reach the dock"))
  }

  outline
}

fn id_of(outline: Outline, label: Str) -> Int {
  outline.lines.first_where(line => line.step.label() == label)?.id
    else panic("the sample has this line")
}
