test "a trouble includes its first second and not its last" {
  situation = Situation { events: [Event { trouble: :charger_off, from: 3, until: 5 }] }
  expect situation.troubles_at(2).is_empty() and situation.troubles_at(5).is_empty()
  expect situation.troubles_at(each(3, 4)) == [Trouble.charger_off]
}

test "overlapping events count once, whatever their order" (situation: Situation, second: Second) {
  reordered = Situation { ..situation, events: situation.events.reversed() }
  troubles = situation.troubles_at(second)
  expect reordered.troubles_at(second) == troubles
  expect Set.of(troubles).size == troubles.size
}
