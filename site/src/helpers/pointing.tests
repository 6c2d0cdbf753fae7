// Helpers that play by mouse and by touch.
import test_tabs { BrowserTab, css }
import ../picture/anatomy { perch_of }
import ../rules/parts { Part }
import ../rules/point { Point }
import ./looking { drawn_at }

pub fn point_to(tab: BrowserTab, point: Point) { tab.point_at(css("#scene"), point.x, point.y) }

pub fn grab(tab: BrowserTab, aboard: Point) {
  point_to(tab, drawn_at(tab, aboard))
  tab.pointer_down()
}

pub fn drop_at(tab: BrowserTab, point: Point) {
  point_to(tab, point)
  tab.pointer_up()
}

pub fn build(tab: BrowserTab, parts: [Part]) {
  for part in parts {
    grab(tab, perch_of(part.species()))
    drop_at(tab, drawn_at(tab, part.position()))
  }
}

// The topmost dialog, or else the page, and where a pixel is from its corner.
fn surface_at(tab: BrowserTab, at: Point) -> (Text, Point) {
  surface = css(["main", "dialog", "dialog:has(.confirm-buttons)"][tab.count(css("dialog"))])
  box = tab.bounding_box(surface)
  (surface, at - Point { x: box.x, y: box.y })
}

pub fn point_at_pixel(tab: BrowserTab, at: Point) {
  (surface, inside) = surface_at(tab, at)
  tab.point_at(surface, inside.x, inside.y)
}

pub fn touch_pixel(tab: BrowserTab, at: Point) {
  (surface, inside) = surface_at(tab, at)
  tab.finger_down(surface, inside.x, inside.y)
}

pub fn click_pixel(tab: BrowserTab, at: Point) {
  point_at_pixel(tab, at)
  tab.pointer_down()
  tab.pointer_up()
}

pub fn tap_pixel(tab: BrowserTab, at: Point) {
  touch_pixel(tab, at)
  tab.finger_up()
}
