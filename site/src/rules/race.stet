// Two rafts on one sea, fed from one supply.
import ./course { course_length, first_prize }
import ./racer { Move, Racer }
import ./rulebook
import ./sea { Sea }
import ./species { Species }
import ./supply { arrival_time, shuffled_supply }

pub type Side = player | rival

// The clock and the supply wait for the first stroke, so there's time to learn the parts.
pub type Phase = adrift | racing | finished(first: Side)

pub type Race {
  pub readonly player: Racer,
  pub readonly rival: Racer,
  pub readonly supply: List<Species>,
  pub readonly sea: Sea = Sea { swell: 1.0 },
  pub readonly phase: Phase = :adrift,
  pub readonly seconds: F64 = 0.0,
}
  // Both rafts have always been given the same creatures, in the same order.
  claim @player.raft.crew.boarded == @rival.raft.crew.boarded
  // That's the supply's order, with nobody left out.
  claim @player.raft.crew.boarded.size <= @supply.size
  claim every place, species in @player.raft.crew.boarded { @supply.get(place) == species }

pub fn Race.new(seed: Int) -> Race {
  var race = Race { player: Racer(), rival: Racer(), supply: shuffled_supply(seed) }
  race.take_on_arrivals()
  race
}

pub fn Race.racer(self, side: Side) -> read Racer {
  if side == :player { @player } else { @rival }
}

pub fn Race.is_over(self) -> Bool { @phase is :finished(_) }
pub fn Race.arrived_count(self) -> Int { @player.raft.crew.boarded.size }

// The creature that will board next, and the seconds until it does.
pub fn Race.next_arrival(self) -> (Species, F64)? {
  (try @supply.get(@arrived_count()), arrival_time(@arrived_count()) - @seconds)
}

pub fn Race.prize(self, side: Side) -> Int {
  if @phase == :finished(side) { first_prize } else { 0 }
}

pub fn Race.score(self, side: Side) -> Int {
  // Points come from the islands, and 25 more go to the first raft home.
  spec ashore = (if side == :player { @player } else { @rival }).landings.sum(it => it.points)
  claim result == if @phase == :finished(side) { ashore + 25 } else { ashore }

  @racer(side).landed_points() + @prize(side)
}

// Whoever has more points, or none if they're level.
pub fn Race.winner(self) -> Side? {
  claim (result is some(:player)) == (@score(:player) > @score(:rival))
  claim (result is some(:rival)) == (@score(:rival) > @score(:player))

  margin = @score(:player) - @score(:rival)
  if margin > 0 { :player } else if margin < 0 { :rival } else { none }
}

// Returns false if the rules don't allow the move.
pub fn Race.play(edit self, side: Side, move: Move) -> Bool {
  claim result == (old @phase is not :finished(_) and rulebook.is_legal(move, old @racer(side)))
  claim if result { rulebook.is_outcome(move, old @racer(side), @racer(side)) }
  claim result or identical(self, old self)

  // It leaves the clock, the sea, the supply and the other raft alone.
  claim identical(self, Race { ..old self, player: @player, rival: @rival })
  claim if side == :player {
    identical(@rival, old @rival)
  } else {
    identical(@player, old @player)
  }

  if @is_over() { return false }
  edit racer = if side == :player { @player } else { @rival }
  racer.play(move) catch _ { return false }
  true
}

pub fn Race.advance(edit self, seconds: F64) {
  claim rulebook.has_only_sailed(old @player, @player)
  claim rulebook.has_only_sailed(old @rival, @rival)
  claim @supply == old @supply

  // The sea favors neither side, whoever is ahead.
  claim if old @phase is not :finished(_) {
    rulebook.has_ridden(@sea, seconds, old @player.raft, @player.raft)
      and rulebook.has_ridden(@sea, seconds, old @rival.raft, @rival.raft)
  }

  claim if identical(old @player, old @rival) { identical(@player, @rival) }

  // The clock and the supply wait for the start, and nothing changes after the finish.
  claim (@phase == :adrift)
    == (old @phase == :adrift
      and @player.raft.speed == 0.0
      and @player.raft.crew.departed.size == 0)
  claim if @phase == :adrift {
    identical((@seconds, @arrived_count()), old (@seconds, @arrived_count()))
  }

  claim if old @phase is :finished(_) { identical(self, old self) }

  // In between, the clock keeps time.
  claim if @phase == :racing { identical(@seconds, old @seconds + seconds) }

  // Nobody boards early, or is kept waiting.
  claim every place in old @arrived_count()..@arrived_count() { arrival_time(place) <= @seconds }
  claim if @phase == :racing and arrival_time(@arrived_count()) <= @seconds {
    @arrived_count() == @supply.size
  }

  // The race ends once a raft is at the lighthouse, and the first home is never the one behind.
  claim if @phase == :racing {
    (ours, theirs) = (@player.raft.distance, @rival.raft.distance)
    ours.is_nan() or theirs.is_nan() or (ours < 1200.0 and theirs < 1200.0)
  }

  claim if old @phase is not :finished(_) and @phase is :finished(first) {
    home = @racer(first).raft.distance
    home >= 1200.0 and not (@player.raft.distance > home or @rival.raft.distance > home)
  }

  // Each raft that's ahead or level then gets the prize, whichever side it's on.
  claim if not old @is_over() and @is_over() {
    (ours, theirs) = (@player.raft.distance, @rival.raft.distance)
    @prize(:player) == (if ours >= theirs { 25 } else { 0 })
      and @prize(:rival) == (if theirs >= ours { 25 } else { 0 })
  }

  if @is_over() { return }
  @sea.advance(seconds, @seconds)
  @player.advance(@sea, seconds)
  @rival.advance(@sea, seconds)

  // Someone who has thrown a part away may need the supply before they can make any stroke.
  if @player.raft.speed != 0.0 or not @player.raft.crew.departed.is_empty() { @phase = :racing }
  if @phase == :adrift { return }

  @seconds += seconds
  @take_on_arrivals()
  leader: Side = if @player.raft.distance >= @rival.raft.distance { :player } else { :rival }
  if @racer(leader).raft.distance >= course_length { @phase = :finished(leader) }
}

fn Race.take_on_arrivals(edit self) {
  while arrival_time(@arrived_count()) <= @seconds {
    species = @supply.get(@arrived_count()) else return
    @player.board(species)
    @rival.board(species)
  }
}
