// Labels for the lines of an outline, and for what a replay did.
import ./findings { Flurry, InnerFlurry }
import ./outline { Outline }
import ./record { Run }
import ./robot { charge_per_second }
import ./standing { Standing }
import ./steps { Action, Flow }
import ./times { clock, span }

// A word or two that fit on a bar of the timeline.
pub fn short_label(action: Action) -> Text {
  match action {
    :drive(place, :main) => "To {place.name}"
    :drive(place, :back) => "To {place.name}, back aisle"
    :chore(chore, _) => chore.label
  }
}

pub table describe_branch(flow: Flow) -> Str {
  :sequence => "Does its lines in order, and fails as soon as one fails."
  :fallback => "Tries its lines in order, and succeeds as soon as one succeeds."
  :retry    => "Does its lines in order. If one fails, it starts again a second later."
}

pub fn describe_action(action: Action) -> Text {
  match action {
    :drive(_, _) => "Takes a second and 1% a tile, and fails at a barrier. The aisle only matters for crossing the floor."
    :chore(:pick_up, _) =>
      "Needs the robot at the shelf, with no tote. Uses the lift, and 1% a second."
    :chore(:put_down, _) =>
      "Needs the robot at packing, with a tote. Uses the lift, and 1% a second."
    :chore(:charge, _) =>
      "Needs the robot at the dock. Gains {charge_per_second}% a second, and ends early when full."
    :chore(:hold_still, _) => "Locks the wheels, and never fails."
    :chore(:sound_horn | :call_for_help, _) => "Uses the siren, and never fails."
  }
}

pub fn describe_run(run: Run) -> Text {
  "{run.choice.action.label()}, {span(run.from, run.until)}, {run.ending.words}"
}

pub fn describe_ending(run: Run) -> Text {
  match run.ending {
    :unfinished => "Still going"
    :succeeded => "Succeeded"
    :failed => "Failed"
    :interrupted => "Interrupted, stopped at {clock(run.stopped_at())}"
    :out_of_time => "Out of time"
  }
}

pub fn describe_flurry(outline: Outline, flurry: Flurry) -> Text {
  goals = flurry.goals.map(id => outline.label(id)).join(" ⇄ ")
  "{goals}: {flurry.switches} switches in {span(flurry.from, flurry.to)}"
}

pub fn describe_inner_flurry(outline: Outline, flurry: InnerFlurry) -> Text {
  goal = outline.label(flurry.goal)
  "Inside {goal}: {flurry.switches} switches in {span(flurry.from, flurry.to)}"
}

pub fn describe_standing(standing: Standing) -> Text {
  match standing {
    :untried => "not tried"
    :in_control => "holds control"
    :interrupted => "interrupted"
    :cut_short => "cut short"
    :succeeded(second) => "succeeded at {clock(second)}"
    :failed(second) => "failed at {clock(second)}"
    :out_of_time(second) => "out of time at {clock(second)}"
  }
}
