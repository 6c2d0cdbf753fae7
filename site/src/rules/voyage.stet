// Three legs on the same two rafts. Each method takes the race of the leg that they're on.
import ./legs { VoyageNumber, leg_count, leg_of }
import ./race { Race, Side }
import ./rulebook
import ./scorecard { Scorecard, points_on }

// A leg joins `earlier` just as its race is replaced, so it's always counted in one or the other.
pub data Voyage { number: VoyageNumber, earlier: List<Scorecard> = [] }
  where earlier.size < leg_count

pub fn Voyage.legs_to_come(self) -> Int { leg_count - 1 - @earlier.size }

pub fn Voyage.is_over(self, race: Race) -> Bool {
  claim result == (@earlier.size == 2 and race.phase == :finished)

  race.is_over() and @legs_to_come() == 0
}

pub fn Voyage.finished_legs(self, race: Race) -> List<Scorecard> {
  claim result.size == @earlier.size + if race.phase == :finished { 1 } else { 0 }
  claim if race.phase == :finished {
    every side: Side {
      points_on(result, side) == points_on(@earlier, side) + race.score(side)
    }
  }

  if race.is_over() { @earlier + [Scorecard(race)] } else { @earlier }
}

pub fn Voyage.total(self, side: Side, race: Race) -> Int {
  claim result == points_on(@earlier, side) + race.score(side)

  @earlier.sum(card => card.score(side)) + race.score(side)
}

// Whoever has the higher total, or none if they're level.
pub fn Voyage.winner(self, race: Race) -> Side? {
  claim (result is some(:player)) == (@total(:player, race) > @total(:rival, race))
  claim (result is some(:rival)) == (@total(:rival, race) > @total(:player, race))

  Side.all.first_where(side => @total(side, race) > @total(side.other(), race))
}

// Starts the next leg. Returns false unless the rafts are waiting between two.
pub fn Voyage.sail_on(edit self, edit race: Race) -> Bool {
  spec has_next = old race.phase == :finished and old @earlier.size < 2
  claim result == (has_next or old race.phase == :moored)
  claim result or identical((self, race), old (self, race))

  // No passenger, fitted part or point is gained or lost, and the clock starts at once.
  claim every side: Side { @total(side, race) == (old self).total(side, old race) }
  claim identical(
    (race.player.raft.crew, race.rival.raft.crew),
    old (race.player.raft.crew, race.rival.raft.crew),
  )
  claim if result { race.phase == :racing }

  // It goes on by just one leg, which the number alone decides.
  claim @number == old @number and @earlier.size == old @earlier.size + if has_next { 1 } else { 0 }
  claim if has_next {
    rulebook.starts_with(old race.player.raft.crew, old race.rival.raft.crew, race)
      and identical(race.course, leg_of(@number, @earlier.size).course)
  }

  if not race.is_halted() or @is_over(race) { return false }
  if race.is_over() {
    @earlier.push(Scorecard(race))
    race =
      Race.later_leg(leg_of(@number, @earlier.size), race.player.raft.crew, race.rival.raft.crew)
  }

  race.start_leg()
  true
}
