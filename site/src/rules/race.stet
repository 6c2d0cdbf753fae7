// Two rafts on one sea, fed from one supply.
import ./course { Course, first_prize, single_course }
import ./crew { Crew }
import ./legs { Leg }
import ./racer { Move, Racer, Throw }
import ./rulebook
import ./sea { Sea }
import ./species { Species }
import ./supply { Supply, castaways, leg_supply, shuffled_supply }
import ./vantage { Vantage }

pub type Side = player | rival

pub fn Side.other(self) -> Side {
  if self == :player { :rival } else { :player }
}

// While adrift, the clock and the supply wait for the first stroke, so there's time to learn the
// parts. A voyage's later legs wait moored instead, where nothing moves or can be moved.
pub type Phase = adrift | moored | racing | finished

pub type Race {
  pub readonly player: Racer,
  pub readonly rival: Racer,
  pub readonly course: Course,
  pub readonly supply: Supply,
  pub readonly sea: Sea,
  pub readonly phase: Phase = :adrift,
  pub readonly seconds: F64 = 0.0,
}
  // Both rafts have always been given the same creatures, in the same order.
  claim @player.raft.crew.boarded == @rival.raft.crew.boarded
  // That's the supply's order, with nobody left out.
  claim @player.raft.crew.boarded.size <= @supply.creatures.size
  claim every place, species in @player.raft.crew.boarded {
    @supply.creatures.get(place) == species
  }
  // A landing earns what its island offered, and no wish pays a raft twice.
  claim rulebook.are_earned(@player.landings, @course)
  claim rulebook.are_earned(@rival.landings, @course)
  // In a voyage, a wish pays both rafts only if they land at the same instant.
  claim if @course.is_contested { rulebook.share_only_ties(@player.landings, @rival.landings) }

pub fn Race.new(seed: Int) -> Race {
  claim result.course.length == 1200.0 and not result.course.is_contested

  Race.adrift(single_course, shuffled_supply(seed))
}

pub fn Race.first_leg(leg: Leg) -> Race {
  claim result.phase == :adrift and identical(result.course, leg.course)

  Race.adrift(leg.course, leg_supply(castaways, leg.drifters))
}

fn Race.adrift(course: Course, supply: Supply) -> Race {
  sea = Sea.steady(course.forecast.weather_at(0.0))
  var race = Race { player: Racer(Crew()), rival: Racer(Crew()), course, supply, sea }
  race.take_on_arrivals()
  race
}

pub fn Race.later_leg(leg: Leg, take player: Crew, take rival: Crew) -> Race {
  require player.boarded == rival.boarded

  claim result.phase == :moored and identical(result.course, leg.course)
  claim rulebook.starts_with(old player, old rival, result)

  Race {
    player: Racer(player),
    rival: Racer(rival),
    course: leg.course,
    supply: leg_supply(player.boarded, leg.drifters),
    sea: Sea.steady(leg.course.forecast.weather_at(0.0)),
    phase: :moored,
  }
}

pub fn Race.start_leg(edit self) {
  require @phase == :moored

  @phase = :racing
}

pub fn Race.racer(self, side: Side) -> read Racer {
  if side == :player { @player } else { @rival }
}

pub fn Race.vantage(self, side: Side) -> Vantage {
  Vantage { own: @racer(side), other: @racer(side.other()), course: @course, seconds: @seconds }
}

pub fn Race.is_over(self) -> Bool { @phase is :finished }
pub fn Race.is_halted(self) -> Bool { @phase is :moored | :finished }
pub fn Race.arrived_count(self) -> Int { @player.raft.crew.boarded.size }

// The creature that will board next, and the seconds until it does.
pub fn Race.next_arrival(self) -> (Species, F64)? {
  (try @supply.creatures.get(@arrived_count()), @supply.arrival_time(@arrived_count()) - @seconds)
}

// Whoever is circling in a raft's eddy.
pub fn Race.in_eddy(self, side: Side) -> Throw? {
  claim (result is not none)
    == (@phase is :adrift | :racing and rulebook.is_legal(:fish_out, side, self))
  claim result is none or identical(result, @racer(side).last_throw)

  if @is_halted() { none } else { @racer(side).in_eddy(@seconds) }
}

pub type Taker = player | rival | both

// Who has taken a wish. In a single race, none is ever taken from the other raft.
pub fn Race.taker(self, island: Int, species: Species) -> Taker? {
  if not @course.is_contested { return none }
  match (@player.has_granted(island, species), @rival.has_granted(island, species)) {
    (true, true) => :both
    (true, false) => :player
    (false, true) => :rival
    (false, false) => none
  }
}

// In a dead heat, both rafts are.
pub fn Race.is_first_home(self, side: Side) -> Bool {
  distance = @racer(side).raft.distance
  @is_over() and distance >= @player.raft.distance and distance >= @rival.raft.distance
}

pub fn Race.prize(self, side: Side) -> Int {
  if @is_first_home(side) { first_prize } else { 0 }
}

pub fn Race.score(self, side: Side) -> Int {
  // Points come from the islands, and 25 more go to a raft that finishes ahead or level.
  spec own = if side == :player { @player } else { @rival }
  spec other = if side == :player { @rival } else { @player }
  spec is_first = @phase == :finished and own.raft.distance >= other.raft.distance
  claim result == own.landings.sum(it => it.points) + if is_first { 25 } else { 0 }

  @racer(side).landed_points() + @prize(side)
}

// Whoever has more points, or none if they're level.
pub fn Race.winner(self) -> Side? {
  claim (result is some(:player)) == (@score(:player) > @score(:rival))
  claim (result is some(:rival)) == (@score(:rival) > @score(:player))

  margin = @score(:player) - @score(:rival)
  if margin > 0 { :player } else if margin < 0 { :rival } else { none }
}

// Returns false if the rules don't allow the move.
pub fn Race.play(edit self, side: Side, move: Move) -> Bool {
  claim result == (old @phase is :adrift | :racing and rulebook.is_legal(move, side, old self))
  claim if result {
    rulebook.is_outcome(move, old @racer(side), @racer(side), @seconds)
  }

  claim if result and move is :land(_) { rulebook.has_just_landed(@racer(side), self) }
  claim result or identical(self, old self)

  // Only a landing changes a score, and only a throw gives a raft someone to fish out.
  claim move is :land(_) or every either: Side { @score(either) == (old self).score(either) }
  claim if move is not :toss(_) and @in_eddy(side) is not none {
    move is not :fish_out and identical(@in_eddy(side), old @in_eddy(side))
  }

  // It leaves the clock, the sea, the supply and the other raft alone.
  claim identical(self, Race { ..old self, player: @player, rival: @rival })
  claim if side == :player {
    identical(@rival, old @rival)
  } else {
    identical(@player, old @player)
  }

  if @is_halted() { return false }
  offer = if move is :land(species) { @vantage(side).offer_for(species) } else { none }
  edit racer = if side == :player { @player } else { @rival }
  racer.play(move, offer, @seconds) catch _ { return false }
  true
}

pub fn Race.advance(edit self, seconds: F64) {
  claim rulebook.has_only_sailed(old @player, @player)
  claim rulebook.has_only_sailed(old @rival, @rival)
  claim identical((@course, @supply), old (@course, @supply))

  // The sea favors neither side, whoever is ahead.
  claim if old @phase is :adrift | :racing {
    rulebook.has_ridden(@sea, seconds, old @player.raft, @player.raft)
      and rulebook.has_ridden(@sea, seconds, old @rival.raft, @rival.raft)
  }

  claim if identical(old @player, old @rival) { identical(@player, @rival) }

  // The clock and the supply wait for the start, and nothing changes at a mooring or after the
  // finish.
  claim (@phase == :adrift)
    == (old @phase == :adrift
      and @player.raft.speed == 0.0
      and @player.raft.crew.departed.size == 0)
  claim if @phase == :adrift {
    identical((@seconds, @arrived_count()), old (@seconds, @arrived_count()))
  }

  claim if old @phase is :moored | :finished { identical(self, old self) }

  // In between, the clock keeps time.
  claim if @phase == :racing { identical(@seconds, old @seconds + seconds) }

  // Nobody boards early, or is kept waiting.
  claim every place in old @arrived_count()..@arrived_count() {
    @supply.arrival_time(place) <= @seconds
  }

  claim if @phase == :racing and @supply.arrival_time(@arrived_count()) <= @seconds {
    @arrived_count() == @supply.creatures.size
  }

  // The race ends once a raft is at the lighthouse, and no sooner.
  claim if @phase == :racing {
    (ours, theirs) = (@player.raft.distance, @rival.raft.distance)
    ours.is_nan() or theirs.is_nan() or (ours < @course.length and theirs < @course.length)
  }

  claim if not old @is_over() and @is_over() {
    @player.raft.distance >= @course.length or @rival.raft.distance >= @course.length
  }

  if @is_halted() { return }
  @sea.advance(seconds, @course.forecast, @seconds)
  @player.advance(@sea, seconds)
  @rival.advance(@sea, seconds)

  // Someone who has thrown a part away may need the supply before they can make any stroke.
  if @player.raft.speed != 0.0 or not @player.raft.crew.departed.is_empty() { @phase = :racing }
  if @phase == :adrift { return }

  @seconds += seconds
  @take_on_arrivals()
  if @player.raft.distance >= @course.length or @rival.raft.distance >= @course.length {
    @phase = :finished
  }
}

fn Race.take_on_arrivals(edit self) {
  claim if identical(old @player, old @rival) { identical(@player, @rival) }
  claim every place in old @arrived_count()..@arrived_count() {
    @supply.arrival_time(place) <= @seconds
  }

  claim if @supply.arrival_time(@arrived_count()) <= @seconds {
    @arrived_count() == @supply.creatures.size
  }

  while @supply.arrival_time(@arrived_count()) <= @seconds {
    species = @supply.creatures.get(@arrived_count()) else return
    @player.board(species)
    @rival.board(species)
  }
}

spec fn Race.swapped(self) -> Race { Race { ..self, player: @rival, rival: @player } }

// With the claims that moves and the sea treat both sides alike, this makes the whole race fair.
pub proof fn scores_ignore_sides(race: Race) {
  claim race.swapped().score(:player) == race.score(:rival)
  claim race.swapped().score(:rival) == race.score(:player)
}
