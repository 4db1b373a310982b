fn choose(id: Int, action: Action) -> Choice? { Choice { id, goal: id, action, since: 0 } }

fn followed(choices: [Choice?]) -> List<Text> {
  var record = Record()
  for second, choice in choices { record.follow(choice, second) }
  record.runs.map(run => "{run.choice.id}: {run.from}-{run.until} {run.ending.name}")
}

const to_shelf = choose(1, :drive(:shelf, :main))
const to_dock = choose(2, :drive(:dock, :main))
const horn = choose(3, :chore(:sound_horn, 5))
const pick_up = choose(4, :chore(:pick_up, 5))
const put_down = choose(5, :chore(:put_down, 5))

test "a drive waits a second for the one that it interrupts to brake" {
  expect followed([to_shelf, to_shelf, to_dock, to_dock])
    == ["1: 0-2 interrupted", "2: 3-4 unfinished"]
}

test "an action on another motor starts at once" {
  expect followed([to_shelf, horn]) == ["1: 0-1 interrupted", "3: 1-2 unfinished"]
}

test "the lift takes two seconds to stop, even if something else runs meanwhile" {
  expect followed([pick_up, horn, put_down, put_down])
    == ["4: 0-1 interrupted", "3: 1-2 interrupted", "5: 3-4 unfinished"]
}

test "an action that loses control while it waits is never started" {
  expect followed([to_shelf, to_dock, none]) == ["1: 0-1 interrupted"]
}

test "an action that ends by itself leaves its motor free" {
  var record = Record()
  record.follow(to_shelf, 0)
  record.end_current(each(Ending.succeeded, Ending.failed))
  record.follow(to_dock, 1)
  expect record.current()?.from == 1
}
