// Helpers that let page tests play as a person would, by looking at what's drawn.
import test_tabs { BrowserTab, css, open_tab }
import ./picture/anatomy { perch_of }
import ./rules/parts { Part }
import ./rules/point { Point }
import ./rules/stones { Pair, Stone }

pub const ratchet = Part.crab(Pair(:bow, :a))
pub const belt = Part.weed(Pair(:a, :c))
pub const paddle = Part.scallop(:c)

pub fn numbers_in(tab: BrowserTab, selector: Str, attribute: Str) -> List<F64> {
  numbers_of(tab.attribute(css(selector), attribute) else panic("the attribute is missing"))
}

pub fn numbers_of(text: Str) -> List<F64> {
  text
    .replace("M", " ")
    .replace("L", " ")
    .replace("H", " ")
    .replace("(", " ")
    .replace(")", " ")
    .split(' ')
    .list()
    .filter_map(word => word.to_float())
}

// Where a point of the player's raft is drawn just now.
pub fn drawn_at(tab: BrowserTab, aboard: Point) -> Point {
  [_, heave, tilt, _, draft] = numbers_in(tab, ".player .vessel", "transform")
    else panic("the raft's transform has another form")
  (aboard + Point { y: draft }).rotated(tilt.to_radians()) + Point { y: heave }
}

// The y of the drawn water at x, between the two nearest corners of its outline.
pub fn water_at(outline: [F64], x: F64) -> F64 {
  corners = outline.chunks(2).map(xy => Point { x: xy[0], y: xy[1] })
  at = corners.partition_point(corner => corner.x <= x)
  (west, east) = (corners[at - 1], corners[at])
  west.y + (east.y - west.y) * (x - west.x) / (east.x - west.x)
}

pub fn point_to(tab: BrowserTab, point: Point) { tab.point_at(css("#scene"), point.x, point.y) }

pub fn grab(tab: BrowserTab, aboard: Point) {
  point_to(tab, drawn_at(tab, aboard))
  tab.pointer_down()
}

pub fn drop_at(tab: BrowserTab, point: Point) {
  point_to(tab, point)
  tab.pointer_up()
}

// This, like the helpers that name a pixel, goes by the window and not the picture.
pub fn middle_of(tab: BrowserTab, target: Str) -> Point {
  box = tab.bounding_box(target)
  Point { x: box.x + box.width / 2.0, y: box.y + box.height / 2.0 }
}

// The topmost dialog, or else the page, and where a pixel is from its corner.
fn surface_at(tab: BrowserTab, at: Point) -> (Text, Point) {
  surface = css(["main", "dialog", "dialog:has(.confirm-buttons)"][tab.count(css("dialog"))])
  box = tab.bounding_box(surface)
  (surface, at - Point { x: box.x, y: box.y })
}

pub fn point_at_pixel(tab: BrowserTab, at: Point) {
  (surface, inside) = surface_at(tab, at)
  tab.point_at(surface, inside.x, inside.y)
}

pub fn touch_pixel(tab: BrowserTab, at: Point) {
  (surface, inside) = surface_at(tab, at)
  tab.finger_down(surface, inside.x, inside.y)
}

pub fn click_pixel(tab: BrowserTab, at: Point) {
  point_at_pixel(tab, at)
  tab.pointer_down()
  tab.pointer_up()
}

pub fn tap_pixel(tab: BrowserTab, at: Point) {
  touch_pixel(tab, at)
  tab.finger_up()
}

pub fn position_of(tab: BrowserTab, selector: Str) -> Point {
  at = numbers_in(tab, selector, "transform")
  Point { x: at[0], y: at[1] }
}

pub fn build(tab: BrowserTab, parts: [Part]) {
  for part in parts {
    grab(tab, perch_of(part.species()))
    drop_at(tab, drawn_at(tab, part.position()))
  }
}

// Few frames make a long race quick to test.
pub fn set_sail() -> BrowserTab {
  tab = open_tab("/")
  tab.set_frame_rate(4)
  build(tab, [ratchet, belt, paddle])
  tab
}

// Starts a voyage from the opening screen, which leaves its first leg's briefing open.
pub fn embarked(number: Int, rival: Str) -> BrowserTab {
  tab = open_tab("/")
  tab.set_frame_rate(4)
  tab.click("Go on a voyage of three legs")
  embark(tab, "{number}", rival)
  tab
}

pub fn embark(tab: BrowserTab, number: Str, rival: Str) {
  tab.type("Voyage number", number)
  tab.type("Rival", rival)
  tab.click("Start the voyage")
}

pub fn totals(tab: BrowserTab) -> List<Text> { tab.texts(css(".standing strong")) }

pub fn idlers(tab: BrowserTab) -> List<Text> { tab.texts(css(".player .idlers")) }

// The working parts by name, then the idlers and the weight, and how many are in the hand.
pub fn passengers(tab: BrowserTab) -> List<Text> {
  labels = tab.screen().split('[').list().map(control => Text(control.cut(']').0))
  working = labels.filter(label => label.starts_with("Pull out")).sorted()
  working + idlers(tab) + tab.texts(css(".player .weight")) + ["{tab.count(css(".held"))} held"]
}

pub fn angle_of(tab: BrowserTab, stone: Stone) -> F64 {
  numbers_in(tab, ".player [data-stone={stone.name}] > g", "transform")[0]
}

pub fn angles(tab: BrowserTab) -> List<F64> { Stone.all.map(stone => angle_of(tab, stone)) }

pub fn meters_to_go(tab: BrowserTab, side: Str = "player") -> Int {
  standing = tab.texts(css(".standing.{side} small"))[0]
  standing.split(' ').list().filter_map(word => word.to_int())[1]
}
