import ./notation { chore, drive, sequence, when }
import ./outline { Outline }
import ./replay { replay }
import ./sample
import ./situation { Event, Second, Situation }

const sample_robot = sample.workspace().outline
const situations = sample.workspace().situations

fn verdict(
  expectation: Expectation,
  situation: Situation,
  robot: Outline = sample_robot,
) -> Verdict {
  expectation.judge(replay(robot.root(), situation).frames)
}

fn after_person(kind: Chore, seconds: Delay) -> Expectation {
  :responds(Response { chore: kind, seconds, trouble: :person_nearby })
}

fn with_people(stays: [(Second, Second)]) -> Situation {
  Situation { events: stays.map(((from, until)) => Event { trouble: :person_nearby, from, until }) }
}

test "too few deliveries break at the last second" {
  expect verdict(:delivers(3), situations[1]) == :met
  expect verdict(:delivers(4), situations[1]) == :broken(89)
}

test "a tote counts from the second that shows it delivered" {
  expect verdict(:delivers(1), Situation { seconds: 21 }) == :broken(20)
  expect verdict(:delivers(1), Situation { seconds: 22 }) == :met
}

test "the battery has to stay above the number, from the very first second" {
  expect verdict(:battery_above(0), situations[0]) == :met
  expect verdict(:battery_above(1), situations[0]) == :broken(32)
  expect verdict(:battery_above(32), situations[0]) == :broken(0)
}

test "the first close call breaks it, and braking or standing near a person isn't one" {
  expect verdict(:no_close_call, situations[2]) == :met
  heedless = Outline([drive(:shelf)])
  expect verdict(:no_close_call, with_people([(6, 7), (3, 5)]), robot: heedless) == :broken(3)
  expect verdict(:no_close_call, with_people([(8, 20)]), robot: heedless) == :met
}

test "an action is in time up to its deadline, and the first that's missed breaks it" {
  expect verdict(after_person(:hold_still, 2), situations[2]) == :met
  expect verdict(after_person(:hold_still, 1), situations[2]) == :broken(16)
  expect verdict(after_person(:sound_horn, 0), situations[2]) == :met
  expect verdict(after_person(:call_for_help, 60), situations[2]) == :broken(75)
}

test "a wait that runs past the end is judged only if it's answered" {
  expect verdict(after_person(:hold_still, 2), with_people([(87, 90)])) == :met
  expect verdict(after_person(:hold_still, 60), with_people([(87, 90)])) == :met
  expect verdict(after_person(:hold_still, 2), with_people([(88, 90)])) == :not_tested
  expect verdict(after_person(:hold_still, 1), with_people([(88, 90)])) == :broken(89)
  expect verdict(after_person(:hold_still, 2), with_people([(15, 19), (88, 90)])) == :met
}

test "a trouble that never begins tests nothing" {
  stays = each<List<(Second, Second)>>([], [(15, 15)], [(90, 99)])
  expect verdict(after_person(:sound_horn, 0), with_people(stays)) == :not_tested
}

// The horn sounds at 0:15 and 0:16, and then the robot holds still.
test "events that overlap or touch begin once, and those with a gap begin twice" {
  horn = after_person(:sound_horn, 0)
  expect verdict(horn, with_people([(15, 19), (each<Second>(17, 19), 21)])) == :met
  expect verdict(horn, with_people([(15, 18), (19, 21)])) == :broken(19)
  expect verdict(after_person(:hold_still, 0), with_people([(0, 5)])) == :broken(0)
}

test "waiting for a motor isn't working" {
  robot = Outline([sequence("", [when(:person_nearby), chore(:hold_still, 9)]), drive(:shelf)])
  expect verdict(after_person(:hold_still, 0), with_people([(3, 6)]), robot: robot) == :broken(3)
  expect verdict(after_person(:hold_still, 1), with_people([(3, 6)]), robot: robot) == :met
}

test "an action that was already working answers too" {
  robot = Outline([chore(:hold_still, 60)])
  expect verdict(after_person(:hold_still, 0), with_people([(3, 6)]), robot: robot) == :met
}
