import ../rules/raft { random_raft }
import ../rules/sea { Sea }

test "a meshed ring turns exactly as its stone does" {
  var raft = Raft()
  for stone in [Stone.bow, Stone.a, Stone.b, Stone.c] {
    raft.crew.board(:barnacles)
    raft.crew.fit(:barnacles(stone))
  }

  offset = meshed_turn(raft, :c) - raft.turn(:c)
  raft.advance(Sea { swell: 1.0, seconds: 1.0 }, 0.02)
  expect raft.turn(:c).abs() > 1.0
  expect (meshed_turn(raft, :c) - raft.turn(:c)).is_near(offset, 0.0001)
}

fn drawing(part: Part, raft: Raft) -> Text { Working.html(part, raft).into_text() }

test "in any engine, a part is drawn in the same place with or without any other" (seed: Int) {
  var raft = random_raft(seed)
  raft.advance(Sea { swell: 0.5, chop: 0.5, seconds: 1.0 }, 0.05)
  drawings = Map.of(raft.crew.engine.parts, part => (part, drawing(part, raft)))
  for pulled in raft.crew.engine.parts {
    var without = copy raft
    without.crew.pull(pulled)
    expect without.crew.engine.parts.filter(part => drawing(part, without) != drawings[part]) == []
  }
}
