import ../rules/sea { Sea }

test "a meshed ring turns exactly as its stone does" {
  var raft = Raft()
  for stone in [Stone.bow, Stone.a, Stone.b, Stone.c] {
    raft.crew.board(:barnacles)
    raft.crew.fit(:barnacles(stone))
  }

  offset = meshed_turn(raft, :c) - raft.turn(:c)
  raft.advance(Sea { swell: 1.0, seconds: 1.0 }, 0.02)
  expect raft.turn(:c).abs() > 1.0
  expect (meshed_turn(raft, :c) - raft.turn(:c)).is_near(offset, 0.0001)
}
