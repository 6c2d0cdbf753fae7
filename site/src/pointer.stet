// How a mouse or a finger is read: where it is, whether lifting it makes a drop, and whether it's
// half of a pinch. What any of that does to a passenger is in hand.stet.
import browser
import ./rules/point { Point }
import ./viewport

// A press that strays farther than this, in the picture's units, is a drag and not a tap.
const drag_distance = 14.0

// Where a pointer is, in the picture's units and in the window's pixels.
pub data Position { pointer_id: Int, point: Point, pixel: Point }

// The press that has hold of a passenger. Lifting it makes a drop, unless it was the tap that
// picked the passenger up.
data Grip { start: Position, will_drop: Bool }

pub var position: Position? = none
var grip: Grip? = none

// The fingers that are down anywhere on the page.
var fingers = Set<Int>()

pub live point: Point? = @position?.point

// While one pointer has the grip, no other is read, whether it's a mouse, a pen or a finger.
fn position_of(event: PointerEvent) -> Position? {
  if @grip is some(grip) and grip.start.pointer_id != event.id { return none }
  Position {
    pointer_id: event.id,
    point: viewport.camera.point_at(event.x / event.width, event.y / event.height),
    pixel: Point { x: event.x, y: event.y },
  }
}

// Returns where the press is, if it counts.
pub fn press(event: PointerEvent) -> Position? {
  if event.button != 0 { return none }
  @position = try position_of(event)
  @position
}

pub fn take_hold(start: Position, will_drop: Bool) { @grip = Grip { start, will_drop } }
pub fn release() { @grip = none }

pub fn follow(event: PointerEvent) {
  at = position_of(event) else return
  @position = at
  if edit @grip is some(grip) and at.point.distance_to(grip.start.point) > drag_distance {
    grip.will_drop = true
  }
}

// Returns where the drop is, if this makes one.
pub fn lift(event: PointerEvent) -> Position? {
  at = try position_of(event)
  if event.touch { forget() }
  if @grip.take() is some(grip) and grip.will_drop { at } else { none }
}

// For a pointer that has left the picture or been canceled. Returns false if it wasn't being read.
pub fn lose(event: PointerEvent) -> Bool {
  if position_of(event) is none { return false }
  forget()
  true
}

pub fn forget() { @position = none }

// A primary pointer is the only finger that's down, even if another's lifting went unheard.
pub fn add_finger(event: browser.PointerEvent) {
  if event.is_primary { @fingers.clear() }
  if event.pointer_type == "touch" { _ = @fingers.add(event.pointer_id) }
}

pub fn remove_finger(event: browser.PointerEvent) { _ = @fingers.swap_remove(event.pointer_id) }

pub fn has_second_finger() -> Bool { @fingers.size > 1 }
