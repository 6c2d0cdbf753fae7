// What's wrong with an engine, and the one most useful thing to say about it.
import ./rules/engine { Engine }
import ./rules/paddles { Paddle }
import ./rules/parts { Part }
import ./rules/race { Race }
import ./rules/raft { Raft }
import ./rules/sea { Weather }
import ./rules/species { Species }
import ./rules/stones { Pair, Stone }
import ./rules/vantage { Refusal }

// The worst troubles come first.
pub table Trouble | tag: Str    | remedy: Str {
  backward        | "backward"  | "A paddle is pushing east. Each pair of gears reverses the turn, but weed doesn't."
  stopped         | "stopped"   | "No wave reaches a paddle. Link its stone to a moving one."
  rocking         | "rocking"   | "A paddle only rocks. It needs a crab somewhere between it and the float."
  dry             | "dry"       | "A paddle can't get at the water. Move it to a lower stone."
  sunk            | "sunk"      | "A paddle is too deep to bite. Move it higher, or shed some weight."
  stiff           | "too stiff" | "Chop is too quick for high gear. Move your paddles to big stones."
  slack           | "too slack" | "Long swell has strength to spare. Move your paddles to small stones."
}

pub data Complaint { key stone: Stone, trouble: Trouble }

pub fn complaints(raft: Raft, weather: Weather) -> List<Complaint> {
  paddles = raft.paddles()
  raft.crew.engine.parts.filter_map(part => {
    :scallop(stone) = part else return none
    paddle = paddles.first_where(it => it.stone == stone)
      else return Complaint { stone, trouble: :stopped }
    Complaint { stone, trouble: try trouble_with(paddle, weather) }
  })
}

fn trouble_with(paddle: Paddle, weather: Weather) -> Trouble? {
  if not paddle.gait.is_stroke() { return :rocking }
  if paddle.clearance > 0.0 and paddle.bite() < 0.3 { return :dry }
  if paddle.gait == :astern { return :backward }
  if paddle.clearance < 0.0 and paddle.bite() < 0.7 { return :sunk }
  match (weather, paddle.stone.girth) {
    (:chop, :small) => :stiff
    (:swell, :large) => :slack
    else => none
  }
}

pub data Lesson { part: Part, words: Text }

const lessons: List<Lesson> = [
  Lesson {
    part: :crab(Pair(:bow, :a)),
    words: "The waves rock the two end stones. Drag the crab to one, to ratchet the next stone round.",
  },
  Lesson {
    part: :weed(Pair(:a, :c)),
    words: "That stone turns one way now. Stretch the weed down to a stone at the waterline.",
  },
  Lesson {
    part: :scallop(:c),
    words: "Make the scallop a paddle. The race begins with your first stroke.",
  },
]

// The lessons give way as soon as the player tries an idea of their own.
pub fn next_lesson(race: Race) -> Lesson? {
  crew = race.player.raft.crew
  if race.phase != :adrift { return none }
  if not crew.engine.parts.all(part => lessons.any(lesson => lesson.part == part)) { return none }
  next = try lessons.first_where(lesson => not crew.engine.parts.has(lesson.part))
  if crew.idle.has(next.part.species()) { next } else { none }
}

pub table use_of(species: Species) -> Str {
  :barnacles => "Barnacles ring a stone as a gear. Two gears that touch turn opposite ways."
  :weed      => "Weed belts two stones across a gap, and they turn the same way."
  :crab      => "A crab grips two stones that touch, and ratchets any motion into a forward stroke."
  :scallop   => "A scallop is a paddle. It bites best on a gold stone just above the waterline."
  :turtle    => "A turtle is heavy and does no work, but some islands pay for one."
}

pub fn reason_for(refusal: Refusal, island: Str, species: Species) -> Text {
  match refusal {
    :too_early => "{island} isn't in reach yet."
    :gone_by => "Too late! {island} has gone by."
    :unwished => "{island} has no wish for {species.phrase}."
    :granted => "You've already landed {species.phrase} on {island}."
    :beaten => "Too late! The rival got there first with {species.phrase}."
  }
}

// For a part that was fished out, and that the engine wouldn't take back.
pub fn why_idle(part: Part, engine: Engine) -> Text {
  obstacle = if engine.parts.has(part) { "is taken" } else { "would jam" }
  "The {part.species().name} came back idle, because the old place {obstacle} now."
}

pub fn advice(race: Race, is_in_voyage: Bool, in_hand: Species?) -> Text {
  (raft, seen) = (race.player.raft, race.vantage(:player))
  if race.is_halted() and is_in_voyage {
    return "The leg is over, and nothing can be rebuilt. Open the results to go on."
  }

  if race.is_over() { return "The race is over." }
  if next_lesson(race) is some(lesson) { return lesson.words }
  if in_hand is some(species) and seen.offer_for(species) is none { return use_of(species) }

  aboard = Species.all.filter(species => raft.crew.count(species) > 0)
  if aboard.filter_map(species => seen.offer_for(species)).first() is some(offer) {
    return "{race.course.islands[offer.island].name} is in reach! Drag a creature that it wishes for ashore."
  }

  worst = complaints(raft, race.sea.weather()).min_by(complaint => Int(complaint.trouble))
  if worst is some(complaint) { complaint.trouble.remedy } else { encouragement(raft) }
}

fn encouragement(raft: Raft) -> Text {
  idle = raft.crew.idle
  if raft.paddles().is_empty() {
    return "Nothing is paddling. You need a scallop on a gold stone."
  }

  if idle.has(:scallop) {
    return "You have a scallop to spare, and every paddle adds to the push."
  }

  if idle.sum(species => species.weight) >= 8 {
    return "Idle passengers weigh you down too. Put them to work, or drag them overboard."
  }

  "She's pulling well. Keep an eye on the weather."
}
