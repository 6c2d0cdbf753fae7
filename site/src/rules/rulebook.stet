// The rules as a player would describe them. None of this runs: `Race.play` and `Race.advance` are
// proved to follow it, so keep it apart from the code that it checks.
import ./course { Course, Island, Wish }
import ./crew { Crew }
import ./engine { Engine }
import ./parts { Link, Part, possible_links }
import ./race { Race, Side }
import ./racer { Landing, Move, Racer, Throw }
import ./raft { Raft }
import ./sea { Sea }
import ./species { Species }
import ./stones { Stone }

pub spec fn is_legal(move: Move, side: Side, race: Race) -> Bool {
  is_possible(move, race.racer(side), race.seconds)
    and if move is :land(species) { is_wanted(species, side, race) } else { true }
}

pub spec fn is_possible(move: Move, racer: Racer, clock: F64) -> Bool {
  crew = racer.raft.crew
  match move {
    :fit(part) => crew.idle.has(part.species()) and can_work(crew.engine.parts + [part])
    :pull(part) => crew.engine.parts.has(part)
    :toss(species) | :land(species) => crew.idle.has(species)
    :fish_out => racer.last_throw is some(throw) and clock - throw.seconds <= 5.0
  }
}

// By Engine's own claims, this says that each part has a real place to itself, and that together
// they wouldn't jam.
pub spec fn can_work(parts: [Part]) -> Bool {
  any engine: Engine { engine.parts == parts }
}

// Parts jam if they make a loop or join the two rockers, whether their stones are moving or still.
pub spec fn would_jam(parts: [Part]) -> Bool {
  any links: List<Link> { is_knot_of(links, parts) }
}

pub spec fn is_knot_of(links: [Link], parts: [Part]) -> Bool {
  is_knot(links) and every link in links { possible_links.has(link) and link.is_made_by(parts) }
}

// If links have no loose end, they lead round a loop or from one rocker to the other.
pub spec fn is_knot(links: [Link]) -> Bool {
  links.size > 0 and every link in links {
    leads_on(link, link.pair.west, links) and leads_on(link, link.pair.east, links)
  }
}

pub spec fn leads_on(link: Link, end: Stone, links: [Link]) -> Bool {
  end is :bow | :stern or any next in links { next != link and next.touches(end) }
}

pub spec fn is_wanted(species: Species, side: Side, race: Race) -> Bool {
  (racer, other) = if side == :player {
    (race.player, race.rival)
  } else {
    (race.rival, race.player)
  }

  any at, island in race.course.islands {
    is_passing(island, racer.raft)
      and island.wishes.any(wish => wish.species == species)
      and not racer.landings.any(made => made.island == at and made.species == species)
      and every made in other.landings {
        if race.course.is_contested and made.island == at and made.species == species {
          made.seconds == race.seconds
        }
      }
  }
}

pub spec fn is_outcome(move: Move, before: Racer, after: Racer, clock: F64) -> Bool {
  (was, now) = (before.raft.crew, after.raft.crew)
  is_unpaid = identical(after.landings, before.landings)
  is_unmoved(before.raft, after.raft) and is_eddy_after(move, before, after, clock) and match move {
    :fit(part) => has_fitted(part, was, now) and is_unpaid
    :pull(part) => has_pulled(part, was, now) and is_unpaid
    :toss(species) => has_lost(species, was, now) and is_unpaid
    :fish_out =>
      before.last_throw is some(throw) and has_regained(throw.species, was, now) and is_unpaid
    :land(species) => has_lost(species, was, now) and has_landed(species, before, after)
  }
}

// Only a throw puts anyone in the eddy, in place of whoever was there, and fishing empties it.
spec fn is_eddy_after(move: Move, before: Racer, after: Racer, clock: F64) -> Bool {
  match move {
    :toss(species) => identical(after.last_throw, some(Throw { species, seconds: clock }))
    :fish_out => after.last_throw is none
    :fit(_) | :pull(_) | :land(_) => identical(after.last_throw, before.last_throw)
  }
}

// Only the waves push a raft along or turn its stones and rings.
spec fn is_unmoved(before: Raft, after: Raft) -> Bool {
  identical((after.distance, after.speed), (before.distance, before.speed))
    and every stone: Stone { is_unturned(stone, before, after) }
}

spec fn is_unturned(stone: Stone, before: Raft, after: Raft) -> Bool {
  identical(after.turn(stone), before.turn(stone))
    and identical(after.ring_turn(stone), before.ring_turn(stone))
}

// An idle creature goes to work in that place, and whatever was running runs on.
pub spec fn has_fitted(part: Part, was: Crew, now: Crew) -> Bool {
  now.engine.parts == was.engine.parts + [part]
    and has_one_more_idle(part.species(), was, now)
    and now.departed == was.departed
    and now.rescued == was.rescued
    and every stone, chain in was.engine.chains { now.engine.chains.get(stone) == chain }
}

// That part alone comes out, and its creature stays aboard.
pub spec fn has_pulled(part: Part, was: Crew, now: Crew) -> Bool {
  has_one_more_idle(part.species(), now, was)
    and now.departed == was.departed
    and now.rescued == was.rescued
    and stops_what_it_drove(part, was.engine, now.engine)
    and every other: Part {
      now.engine.parts.has(other) == (other != part and was.engine.parts.has(other))
    }
}

spec fn stops_what_it_drove(part: Part, was: Engine, now: Engine) -> Bool {
  every stone: Stone {
    if was.chains.get(stone) is some(chain) and not chain.any(link => link.needs(part)) {
      now.chains.get(stone) == chain
    } else {
      not now.chains.has(stone)
    }
  }
}

// One idle creature of that species leaves, and the engine is untouched.
pub spec fn has_lost(species: Species, was: Crew, now: Crew) -> Bool {
  has_one_more_idle(species, was, now)
    and now.departed == was.departed + [species]
    and now.rescued == was.rescued
    and identical(now.engine, was.engine)
}

// One creature of that species comes back idle, and the engine is untouched.
pub spec fn has_regained(species: Species, was: Crew, now: Crew) -> Bool {
  has_one_more_idle(species, now, was)
    and now.departed == was.departed
    and now.rescued == was.rescued + [species]
    and identical(now.engine, was.engine)
}

spec fn has_one_more_idle(species: Species, more: Crew, fewer: Crew) -> Bool {
  every other: Species {
    more.idle.count(one => one == other)
      == fewer.idle.count(one => one == other) + if other == species { 1 } else { 0 }
  }
}

spec fn has_landed(species: Species, before: Racer, after: Racer) -> Bool {
  landing = after.landings.last() else return false
  identical(after.landings, before.landings + [landing]) and landing.species == species
}

// Its latest landing was at this instant, on the island that's passing.
pub spec fn has_just_landed(racer: Racer, race: Race) -> Bool {
  landing = racer.landings.last() else return false
  identical(landing.seconds, race.seconds)
    and race.course.islands.get(landing.island) is some(island)
    and is_passing(island, racer.raft)
}

// Each landing earned what its island offered, and no wish paid this raft twice.
pub spec fn are_earned(landings: [Landing], course: Course) -> Bool {
  every later, landing in landings {
    course.islands.get(landing.island) is some(island)
      and island.wishes.has(Wish { species: landing.species, points: landing.points })
      and every earlier in 0..later { not is_same_wish(landings[earlier], landing) }
  }
}

pub spec fn share_only_ties(ours: [Landing], theirs: [Landing]) -> Bool {
  every one in ours {
    every other in theirs { not is_same_wish(one, other) or one.seconds == other.seconds }
  }
}

spec fn is_same_wish(one: Landing, other: Landing) -> Bool {
  one.island == other.island and one.species == other.species
}

spec fn is_passing(island: Island, raft: Raft) -> Bool {
  island.distance - 60.0 <= raft.distance <= island.distance + 60.0
}

// Time alone rebuilds nothing, lands or rescues nobody, and turns no stone that the waves don't
// reach.
pub spec fn has_only_sailed(before: Racer, after: Racer) -> Bool {
  (was, now) = (before.raft.crew, after.raft.crew)
  identical((now.engine, now.departed, after.landings), (was.engine, was.departed, before.landings))
    and identical((now.rescued, after.last_throw), (was.rescued, before.last_throw))
    and every stone: Stone {
      was.engine.chains.has(stone) or is_unturned(stone, before.raft, after.raft)
    }
}

// The raft has moved just as it would have if it were alone on this sea.
pub spec fn has_ridden(sea: Sea, seconds: F64, before: Raft, after: Raft) -> Bool {
  var alone = before
  alone.advance(sea, seconds)
  is_unmoved(alone, after)
}

// Both rafts are level and at rest on the starting line, with these crews, empty eddies and every
// wish open.
pub spec fn starts_with(player: Crew, rival: Crew, race: Race) -> Bool {
  race.seconds == 0.0 and is_on_the_line(player, race.player) and is_on_the_line(rival, race.rival)
}

spec fn is_on_the_line(crew: Crew, racer: Racer) -> Bool {
  identical(racer.raft.crew, crew)
    and racer.raft.distance == 0.0
    and racer.raft.speed == 0.0
    and racer.landings.is_empty()
    and racer.last_throw is none
}
