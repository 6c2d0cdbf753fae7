// The player's hand. A passenger can be dragged, or picked up with one tap and put down with
// another.
import browser
import ./advice { reason_for, why_idle }
import ./aim { Held, Opening, Target, openings_for, passenger_near, target_near }
import ./game
import ./picture/deck { Deck }
import ./rules/parts { Part }
import ./rules/point { Point }
import ./rules/species { Species }
import ./sheets
import ./viewport

const tap_slack = 14.0

// The pointer that's down. Lifting it drops the passenger, unless it was the tap that picked it up.
data Press { id: Int, start: Point, will_drop: Bool }

// Where a pointer is, in the picture and in the window.
data Spot { point: Point, pixel: Point }

pub var held: Held? = none
pub var refusal: Text? = none
var spot: Spot? = none
var press: Press? = none
var focused_place: Part? = none

// The fingers that are down anywhere on the page.
var fingers = Set<Int>()

// The job that the latest passenger to go overboard was taken from.
var thrown_from: Part? = none

live engine = game.race.player.raft.crew.engine

pub live pointer: Point? = @spot?.point

pub live deck = Deck(game.race.player.raft, game.race.sea)

pub live openings: List<Opening> = if @held is some(held) {
  openings_for(held.species, @engine)
} else {
  []
}

pub live target: Target? = if @held is none { none } else { @spot.map(spot => target_at(spot)) }

// The place that the pointer is over, or else the one that the keyboard is on.
pub live considered: Part? = if @target is some(:place(place)) { place } else { @focused_place }

pub live hovered: Held? = if @held is none and @pointer is some(point) {
  passenger_at(point)
} else {
  none
}

fn passenger_at(point: Point) -> Held? {
  if game.race.is_halted() { return none }
  passenger_near(@deck.aboard(point), game.race.player.raft)
}

fn target_at(at: Spot) -> Target {
  if @held is some(held) and held.return_from(at.pixel) is some(old_place) { return old_place }
  distance = game.race.player.raft.distance
  target_near(at.point, viewport.camera, @deck, @openings, game.race.course.islands, distance)
}

// A working part comes out at once, so whatever it drove stops while it's in the hand.
pub fn pick_up(passenger: Held) {
  put_back()
  if game.race.is_halted() { return }
  if passenger.origin is some(part) and not game.play(:pull(part)) { return }
  @held = passenger
  @refusal = none
}

pub fn put_down(target: Target) {
  passenger = @held else return
  is_allowed = match target {
    :place(part) => game.play(:fit(part))
    :overboard => toss(passenger)
    :ashore(island) => land(passenger.species, island)
    :driftwood => true
  }

  if is_allowed { @held = none } else { put_back() }
}

fn toss(passenger: Held) -> Bool {
  if not game.play(:toss(passenger.species)) { return false }
  @thrown_from = passenger.origin
  true
}

pub fn fish_out() {
  put_back()
  if not game.play(:fish_out) { return }
  if @thrown_from is some(part) and not game.play(:fit(part)) { explain(why_idle(part, @engine)) }
}

fn land(species: Species, island: Int) -> Bool {
  _ = game.race.vantage(:player).landing_on(island, species) catch why {
    explain(reason_for(why, game.race.course.islands[island].name, species))
    return false
  }

  game.play(:land(species))
}

action explain(reason: Text) {
  restart if running

  @refusal = reason
  await sleep(5s)
  @refusal = none
}

// After a refusal or an interruption, the passenger goes back to what it was doing.
pub fn put_back() {
  if @held?.origin is some(part) { _ = game.play(:fit(part)) }
  @held = none
  @press = none
  @focused_place = none
}

// A mouse points at nothing once the keyboard has taken over.
pub fn forget_pointer() { @spot = none }

pub fn focus_place(place: Part?) { @focused_place = place }

fn spot_of(event: PointerEvent) -> Spot {
  point = viewport.camera.point_at(event.x / event.width, event.y / event.height)
  Spot { point, pixel: Point { x: event.x, y: event.y } }
}

fn is_second_finger(event: PointerEvent) -> Bool { @press is some(press) and press.id != event.id }

pub fn press_down(event: PointerEvent) {
  if event.button != 0 or is_second_finger(event) { return }
  at = spot_of(event)
  will_drop = @held is not none
  if not will_drop and passenger_at(at.point) is some(passenger) {
    pick_up(Held { ..passenger, taken_at: at.pixel })
  }

  @spot = at
  if @held is not none { @press = Press { id: event.id, start: at.point, will_drop } }
}

pub fn follow(event: PointerEvent) {
  if is_second_finger(event) { return }
  at = spot_of(event)
  @spot = at
  if edit @press is some(press) and at.point.distance_to(press.start) > tap_slack {
    press.will_drop = true
  }
}

pub fn lift(event: PointerEvent) {
  if is_second_finger(event) { return }
  if @press.take() is some(press) and press.will_drop { put_down(target_at(spot_of(event))) }
  if event.touch { @spot = none }
}

pub fn leave(event: PointerEvent) {
  if not is_second_finger(event) { @spot = none }
}

pub fn cancel(event: PointerEvent) {
  if is_second_finger(event) { return }
  put_back()
  @spot = none
}

task let_go_under_sheet {
  run while sheets.is_open

  put_back()
  @refusal = none
}

// A button that's let go in another window is never reported.
task let_go_on_blur {
  loop {
    await Window.wait_for(["blur"])
    put_back()
  }
}

// The browser doesn't cancel a drag that's under way when a second finger makes a pinch of it.
pub fn let_go_on_pinch() {
  window.on_pointerdown(event => count_finger(event), capture: true)
  window.on_pointerup(event => _ = @fingers.swap_remove(event.pointer_id))
  window.on_pointercancel(event => _ = @fingers.swap_remove(event.pointer_id))
  window.on_pointermove(_ => if @fingers.size > 1 { put_back() })
}

// A primary pointer is the only finger that's down, even if another's lifting went unheard.
fn count_finger(event: browser.PointerEvent) {
  if event.is_primary { @fingers.clear() }
  if event.pointer_type == "touch" { _ = @fingers.add(event.pointer_id) }
}
