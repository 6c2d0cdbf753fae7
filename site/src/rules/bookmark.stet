// A voyage as it's saved between legs. Anyone can edit that, so resuming rebuilds both rafts by the
// rules, and refuses what couldn't have happened.
import json { Json }
import ./course { Course }
import ./crew { Crew }
import ./legs { VoyageNumber, leg_count, leg_of }
import ./parts { Part }
import ./race { Race, Side }
import ./racer { Landing }
import ./rival { Skill }
import ./scorecard { Scorecard, points_on }
import ./species { Species }
import ./supply { castaways, leg_supply }
import ./voyage { Voyage }

pub data Impossible {}

pub data Roster is Json { parts: List<Part>, idle: List<Species> }

fn Roster.new(crew: Crew) -> Roster { Roster { parts: crew.engine.parts, idle: crew.idle } }

spec fn Roster.describes(self, crew: Crew) -> Bool {
  crew.engine.parts == @parts and every species: Species {
    crew.idle.count(one => one == species) == @idle.count(one => one == species)
  }
}

pub data Bookmark {
  number: VoyageNumber,
  skill: Skill,
  legs: List<Scorecard>,
  player: Roster,
  rival: Roster,
}

pub Bookmark is Json { is_saved = true }

// This is for the start of a voyage, or the end of a leg.
pub fn Bookmark.new(voyage: Voyage, race: Race, skill: Skill) -> Bookmark {
  claim result.player.describes(race.player.raft.crew)
    and result.rival.describes(race.rival.raft.crew)
  claim result.number == voyage.number and result.skill == skill
  claim if race.is_over() {
    result.legs.size == voyage.earlier.size + 1
      and every side: Side { points_on(result.legs, side) == voyage.total(side, race) }
  }

  Bookmark {
    number: voyage.number,
    skill,
    legs: voyage.finished_legs(race),
    player: Roster(race.player.raft.crew),
    rival: Roster(race.rival.raft.crew),
  }
}

// The voyage, and its first unfinished leg, which waits to be started.
pub fn Bookmark.resume(self) -> (Voyage, Race) fails Impossible {
  claim if succeeds {
    (voyage, race) = result
    voyage.number == @number
      and identical(voyage.earlier, @legs)
      and every side: Side { voyage.total(side, race) == points_on(@legs, side) }
  }

  claim if succeeds and @legs.size > 0 {
    race = result.1
    race.phase == :moored
      and identical(race.course, leg_of(@number, @legs.size).course)
      and @player.describes(race.player.raft.crew)
      and @rival.describes(race.rival.raft.crew)
  }

  if @legs.size >= leg_count { fail Impossible {} }
  (voyage, next) = (Voyage { number: @number, earlier: @legs }, leg_of(@number, @legs.size))
  if @legs.is_empty() {
    fresh = Roster { parts: [], idle: castaways }
    if @player != fresh or @rival != fresh { fail Impossible {} }
    return (voyage, Race.first_leg(next))
  }

  for index, card in @legs {
    if not is_possible(card, leg_of(@number, index).course) { fail Impossible {} }
  }

  boarded = @boarded_by(@legs.size - 1, @legs[@legs.size - 1].seconds)
  (player, rival) = (muster(@player, boarded), muster(@rival, boarded))
  if not @has_paid(:player, player) or not @has_paid(:rival, rival) { fail Impossible {} }
  (voyage, Race.later_leg(next, player, rival))
}

fn is_possible(card: Scorecard, course: Course) -> Bool {
  has_ended = card.seconds > 0.0 and (card.player.is_first_home or card.rival.is_first_home)
  has_ended and Side.all.all(side => {
    (own, others) = (card.winnings(side).landings, card.winnings(side.other()).landings)
    own.all(landing => {
      course.islands.get(landing.island) is some(island)
        and island.points_for(landing.species) == landing.points
        and 0.0 < landing.seconds <= card.seconds
        and own.count(it => is_same_wish(it, landing)) == 1
        and others.all(it => not is_same_wish(it, landing) or it.seconds == landing.seconds)
    })
  })
}

fn is_same_wish(one: Landing, other: Landing) -> Bool {
  one.island == other.island and one.species == other.species
}

// Everyone who had come aboard since the voyage began, by this time on this leg.
fn Bookmark.boarded_by(self, leg: Int, seconds: F64) -> List<Species> {
  var boarded = castaways
  for index in 0..=leg {
    supply = leg_supply(boarded, leg_of(@number, index).drifters)
    until = if index == leg { seconds } else { @legs[index].seconds }
    for place in boarded.size..supply.creatures.size {
      if supply.arrival_time(place) <= until { boarded.push(supply.creatures[place]) }
    }
  }

  boarded
}

// Whether each of a raft's landings cost a passenger, who had boarded by then and is gone now.
fn Bookmark.has_paid(self, side: Side, crew: Crew) -> Bool {
  var landed = List<Species>()
  for index, card in @legs {
    for landing in card.winnings(side).landings {
      landed.push(landing.species)
      if not is_among(landed, @boarded_by(index, landing.seconds)) { return false }
    }
  }

  is_among(landed, crew.departed)
}

fn is_among(few: [Species], many: [Species]) -> Bool {
  Species.all.all(species => few.count(one => one == species) <= many.count(one => one == species))
}

// Boards everyone, fits the parts, and sends away whoever isn't on the roster.
fn muster(roster: Roster, boarded: [Species]) -> Crew fails Impossible {
  claim if succeeds { result.boarded == boarded and roster.describes(result) }

  var crew = Crew()
  for at, species in boarded {
    invariant crew.boarded == boarded[..at] and crew.engine.parts.is_empty()

    crew.board(species)
  }

  for at, part in roster.parts {
    invariant crew.engine.parts == roster.parts[..at]

    crew.fit(part) catch _ { fail Impossible {} }
  }

  while Species.all.first_where(
    species => crew.idle_count(species) > roster.idle.count(one => one == species)
  ) is some(gone) {
    crew.discharge(gone) catch _ { panic("it's idle") }
  }

  if not is_among(roster.idle, crew.idle) { fail Impossible {} }
  crew
}
