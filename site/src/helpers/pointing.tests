// Helpers that play by mouse and by touch.
import test_tabs { BrowserTab, css }
import ../picture/anatomy { perch_of }
import ../rules/parts { Part }
import ../rules/point { Point }
import ./looking { drawn_at }

// A point in the picture's own units, or one of the window's pixels.
pub type Location = picture(Point) | pixel(Point)

// The element that a step goes to, and where the location is in that element's own units. A pixel
// is on the topmost dialog, or else on the page.
fn surface_at(tab: BrowserTab, location: Location) -> (Text, Point) {
  match location {
    :picture(point) => (css("#scene"), point)
    :pixel(pixel) => {
      surface = css(["main", "dialog", "dialog:has(.confirm-buttons)"][tab.count(css("dialog"))])
      box = tab.bounding_box(surface)
      (surface, pixel - Point { x: box.x, y: box.y })
    }
  }
}

pub fn point_to(tab: BrowserTab, location: Location) {
  (surface, at) = surface_at(tab, location)
  tab.point_at(surface, at.x, at.y)
}

pub fn click_at(tab: BrowserTab, location: Location) {
  point_to(tab, location)
  tab.pointer_down()
  tab.pointer_up()
}

// The finger stays down.
pub fn touch_at(tab: BrowserTab, location: Location) {
  (surface, at) = surface_at(tab, location)
  tab.finger_down(surface, at.x, at.y)
}

pub fn tap_at(tab: BrowserTab, location: Location) {
  touch_at(tab, location)
  tab.finger_up()
}

// Presses the mouse on a point of the player's raft, wherever that's drawn just now.
pub fn grab(tab: BrowserTab, aboard: Point) {
  point_to(tab, :picture(drawn_at(tab, aboard)))
  tab.pointer_down()
}

pub fn drop_at(tab: BrowserTab, location: Location) {
  point_to(tab, location)
  tab.pointer_up()
}

pub fn build(tab: BrowserTab, parts: [Part]) {
  for part in parts {
    grab(tab, perch_of(part.species()))
    drop_at(tab, :picture(drawn_at(tab, part.position())))
  }
}
