fn troubles(parts: [Part], weather: Weather, turtles: Int = 0) -> List<Trouble> {
  var raft = Raft()
  for _ in 0..turtles { raft.crew.board(:turtle) }
  for part in parts {
    raft.crew.board(part.species())
    raft.crew.fit(part)
  }

  complaints(raft, weather).map(complaint => complaint.trouble)
}

test "each way that a paddle can fail is told apart" {
  crab = Part.crab(Pair(:bow, :a))
  high_gear = lessons.map(lesson => lesson.part)
  low_gear: List<Part> = [crab, :crab(Pair(:a, :b)), :scallop(:b)]

  expect troubles(high_gear, :swell) == [] and troubles(low_gear, :chop) == []
  expect troubles(high_gear, :chop) == [:stiff] and troubles(low_gear, :swell) == [:slack]
  expect troubles(high_gear, :swell, turtles: 6) == [:sunk]
  expect troubles([:scallop(:c)], :swell) == [:stopped]
  expect troubles([crab, :scallop(:a)], :swell) == [:dry]
  expect troubles([:weed(Pair(:bow, :b)), :scallop(:b)], :swell) == [:rocking]
  expect troubles([crab, :barnacles(:a), :barnacles(:b), :scallop(:b)], :swell) == [:backward]
}
