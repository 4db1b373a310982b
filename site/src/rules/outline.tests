import ./notation { chore, drive, fallback, sequence, when }

// The lines are Work 1, Order waiting 2, Go 3, the drive 4 and the rest 5.
fn small() -> Outline {
  Outline([
    sequence("Work", [when(:order_waiting), fallback("Go", [drive(:shelf)], rechecks: true)]),
    chore(:hold_still, 4),
  ])
}

fn ids(outline: Outline) -> List<Int> { outline.lines_from(root_id).map(line => line.id) }

const horn = Step.act(:chore(:sound_horn, 1))

test "an outline reads as indented text" {
  expect small().text().lines() == [
    "Work (sequence)",
    "  Order waiting?",
    "  Go (fallback, rechecks)",
    "    Drive to the shelf by main aisle",
    "Hold still for 4 s",
  ]
}

test "a line goes into a branch, after a leaf, or last" {
  var outline = small()
  expect outline.add(horn, 3) == 6 and outline.add(horn, 2) == 7 and outline.add(horn, root_id) == 8
  expect ids(outline) == [1, 2, 7, 3, 4, 6, 5, 8]
  expect outline.path_to(6) == [1, 3, 6] and outline.path_to(7) == [1, 7]
}

test "a full outline takes no more lines" {
  var outline = Outline([])
  for _ in 0..100 { expect outline.add(horn, root_id) is not none }
  expect outline.add(horn, root_id) is none and outline.lines.size == 100
}

test "a line can be added to a file's outline, however high its ids go" {
  saved = json.encode(small()).replace(`"id":5,`, `"id":9223372036854775807,`)
  var outline = json.decode<Outline>(saved)
  expect outline.add(horn, root_id) == 5
}

test "a branch is moved and removed with all that it holds" {
  var outline = small()
  outline.move(3, root_id, 1)
  expect ids(outline) == [3, 4, 1, 2, 5]
  outline.remove(3)
  expect ids(outline) == [1, 2, 5] and outline.lines.size == 3
}

test "nothing moves into itself, into a leaf or into a line that has gone" {
  var outline = small()
  outline.move(1, each(1, 3, 5, 99), none)
  expect outline == small()
}

test "a saved outline that isn't a tree is refused" {
  saved = json.encode(small())
  expect json.try_decode<Outline>(saved) == small()
  (good, bad) = each(
    (`"id":1,"parent":0`, `"id":1,"parent":3`),
    (`"id":5,"parent":0`, `"id":5,"parent":4`),
    (`"id":5,"parent":0`, `"id":5,"parent":77`),
    (`"id":5,`, `"id":4,`),
    (`"id":5,`, `"id":0,`),
  )
  expect saved.contains(good) and json.try_decode<Outline>(saved.replace(good, bad)) is none
}

type Id = Int where 0 <= it <= 9
type Edit = add(Step, Id) | remove(Id) | rewrite(Id, Step) | move(Id, Id, Id?)

test "after any edits, every line is in the tree once" (edits: List<Edit>) {
  var outline = small()
  for change in edits {
    match change {
      :add(step, anchor) => _ = outline.add(step, anchor)
      :remove(id) => outline.remove(id)
      :rewrite(id, step) => outline.rewrite(id, step)
      :move(id, parent, before) => outline.move(id, parent, before.map(it => Int(it)))
    }

    expect ids(outline).sorted() == outline.lines.map(line => line.id).sorted()
  }
}
