fn clearance(one: Stone, other: Stone) -> F64 {
  one.center().distance_to(other.center()) - one.radius() - other.radius()
}

test "stones are in contact when they're drawn touching, and otherwise are well apart" {
  for west in Stone.all {
    for east in Stone.all.filter(stone => stone.x > west.x) {
      room = clearance(west, east)
      expect if contacts.has(Pair(west, east)) { room.abs() < 1.5 } else { room > 12.0 }
    }
  }
}

test "each pair is listed once, with its western stone first" {
  pairs = contacts + gaps
  expect pairs.all(pair => pair.west.x < pair.east.x)
  expect Set.of(pairs).size == pairs.size
}
