import ../rules/raft { random_raft }
import ../rules/sea { Sea }

fn drawing(part: Part, raft: Raft) -> Text { Working.html(part, raft).into_text() }

test "in any engine, a part is drawn in the same place with or without any other" (seed: Int) {
  var raft = random_raft(seed)
  raft.advance(Sea { swell: 0.5, chop: 0.5, seconds: 1.0 }, 0.05)
  drawings = Map.of(raft.crew.engine.parts, part => (part, drawing(part, raft)))
  for pulled in raft.crew.engine.parts {
    var without = copy raft
    without.crew.pull(pulled)
    expect without.crew.engine.parts.filter(part => drawing(part, without) != drawings[part]) == []
  }
}
