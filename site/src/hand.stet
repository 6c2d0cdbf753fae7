// The player's hand. A passenger can be dragged, or picked up with one tap and put down with
// another.
import ./advice { reason_for, why_idle }
import ./aim { Held, Opening, Target, openings_for, passenger_near, target_near }
import ./game
import ./picture/deck { Deck }
import ./pointer { Position }
import ./rules/parts { Part }
import ./rules/point { Point }
import ./rules/species { Species }
import ./sheets
import ./viewport

pub var held: Held? = none
pub var refusal: Text? = none
var focused_place: Part? = none

// The job that the latest passenger to go overboard was taken from.
var thrown_from: Part? = none

live engine = game.race.player.raft.crew.engine

pub live deck = Deck(game.race.player.raft, game.race.sea)

pub live openings: List<Opening> = if @held is some(held) {
  openings_for(held.species, @engine)
} else {
  []
}

pub live target: Target? = if @held is none {
  none
} else {
  pointer.position.map(at => target_at(at))
}

// The place that the pointer is over, or else the one that the keyboard is on.
pub live considered: Part? = if @target is some(:place(place)) { place } else { @focused_place }

pub live hovered: Held? = if @held is none and pointer.point is some(point) {
  passenger_at(point)
} else {
  none
}

fn passenger_at(point: Point) -> Held? {
  if game.race.is_halted() { return none }
  passenger_near(@deck.aboard(point), game.race.player.raft)
}

fn target_at(at: Position) -> Target {
  if @held is some(held) and held.return_from(at.pixel) is some(old_place) { return old_place }
  distance = game.race.player.raft.distance
  target_near(at.point, viewport.camera, @deck, @openings, game.race.course.islands, distance)
}

// A press picks up whoever is under it, unless the hand is already full.
pub fn reach_for(at: Position) {
  was_holding = @held is not none
  if not was_holding and passenger_at(at.point) is some(passenger) {
    pick_up(Held { ..passenger, taken_at: at.pixel })
  }

  if @held is not none { pointer.take_hold(at, was_holding) }
}

pub fn let_go_at(at: Position) { put_down(target_at(at)) }

// A working part comes out at once, so whatever it drove stops while it's in the hand.
pub fn pick_up(passenger: Held) {
  put_back()
  if game.race.is_halted() { return }
  if passenger.origin is some(part) and not game.play(:pull(part)) { return }
  @held = passenger
  @refusal = none
}

pub fn put_down(target: Target) {
  passenger = @held else return
  is_allowed = match target {
    :place(part) => game.play(:fit(part))
    :overboard => toss(passenger)
    :ashore(island) => land(passenger.species, island)
    :driftwood => true
  }

  if is_allowed { @held = none } else { put_back() }
}

fn toss(passenger: Held) -> Bool {
  if not game.play(:toss(passenger.species)) { return false }
  @thrown_from = passenger.origin
  true
}

pub fn fish_out() {
  put_back()
  if not game.play(:fish_out) { return }
  if @thrown_from is some(part) and not game.play(:fit(part)) { explain(why_idle(part, @engine)) }
}

fn land(species: Species, island: Int) -> Bool {
  _ = game.race.vantage(:player).landing_on(island, species) catch why {
    explain(reason_for(why, game.race.course.islands[island].name, species))
    return false
  }

  game.play(:land(species))
}

action explain(reason: Text) {
  restart if running

  @refusal = reason
  await sleep(5s)
  @refusal = none
}

// After a refusal or an interruption, the passenger goes back to what it was doing.
pub fn put_back() {
  if @held?.origin is some(part) { _ = game.play(:fit(part)) }
  @held = none
  @focused_place = none
  pointer.release()
}

pub fn focus_place(place: Part?) { @focused_place = place }

task let_go_under_sheet {
  run while sheets.is_open

  put_back()
  @refusal = none
}

// A button that's let go in another window is never reported.
task let_go_on_blur {
  loop {
    await Window.wait_for(["blur"])
    put_back()
  }
}
