// Helpers that read back what the page shows, as a person would see it.
import test_tabs { BrowserTab, css, wait }
import ../rules/point { Point }
import ../rules/stones { Stone }

pub fn numbers_in(tab: BrowserTab, selector: Str, attribute: Str) -> List<F64> {
  numbers_of(tab.attribute(css(selector), attribute) else panic("the attribute is missing"))
}

pub fn numbers_of(text: Str) -> List<F64> {
  text
    .replace("M", " ")
    .replace("L", " ")
    .replace("H", " ")
    .replace("(", " ")
    .replace(")", " ")
    .split(' ')
    .list()
    .filter_map(word => word.to_float())
}

pub fn position_of(tab: BrowserTab, selector: Str) -> Point {
  at = numbers_in(tab, selector, "transform")
  Point { x: at[0], y: at[1] }
}

// How a raft lies in the picture, by its transform alone. This checks `Deck`, so keep the two
// apart.
pub data DrawnDeck { heave: F64, degrees: F64, draft: F64 }

pub fn DrawnDeck.new(transform: Str) -> DrawnDeck {
  [_, heave, degrees, _, draft] =
    numbers_of(transform) else panic("the raft's transform has another form")
  DrawnDeck { heave, degrees, draft }
}

pub fn DrawnDeck.locate(self, aboard: Point) -> Point {
  (aboard + Point { y: @draft }).rotated(@degrees.to_radians()) + Point { y: @heave }
}

pub fn deck_of(tab: BrowserTab, side: Str = "player") -> DrawnDeck {
  DrawnDeck(tab.attribute(css(".{side} .vessel"), "transform") else panic("it has no transform"))
}

// Where a point of the player's raft is drawn just now.
pub fn drawn_at(tab: BrowserTab, aboard: Point) -> Point { deck_of(tab).locate(aboard) }

// The y of the drawn water at x, between the two nearest corners of its outline.
pub fn water_at(outline: [F64], x: F64) -> F64 {
  corners = outline.chunks(2).map(xy => Point { x: xy[0], y: xy[1] })
  at = corners.partition_point(corner => corner.x <= x)
  (west, east) = (corners[at - 1], corners[at])
  west.y + (east.y - west.y) * (x - west.x) / (east.x - west.x)
}

// This is in the window's pixels. All other points here are in the picture's units.
pub fn middle_of(tab: BrowserTab, target: Str) -> Point {
  box = tab.bounding_box(target)
  Point { x: box.x + box.width / 2.0, y: box.y + box.height / 2.0 }
}

// The pieces of text in some markup, with a bar between them.
pub fn text_of(markup: Str) -> Text {
  pieces = markup.split('>').list().map(piece => Text(piece.cut('<').0))
  pieces.filter(text => not text.is_empty()).join("|").replace("&#39;", "'")
}

pub fn totals(tab: BrowserTab) -> List<Text> { tab.texts(css(".standing strong")) }

pub fn meters_to_go(tab: BrowserTab, side: Str = "player") -> Int {
  standing = tab.texts(css(".standing.{side} small"))[0]
  standing.split(' ').list().filter_map(word => word.to_int())[1]
}

pub fn idlers(tab: BrowserTab) -> List<Text> { tab.texts(css(".player .idlers")) }

// The working parts by name, then the idlers and the weight, and how many are in the hand.
pub fn passengers(tab: BrowserTab) -> List<Text> {
  labels = tab.screen().split('[').list().map(control => Text(control.cut(']').0))
  working = labels.filter(label => label.starts_with("Pull out")).sorted()
  working + idlers(tab) + tab.texts(css(".player .weight")) + ["{tab.count(css(".held"))} held"]
}

pub fn angle_of(tab: BrowserTab, stone: Stone) -> F64 {
  numbers_in(tab, ".player [data-stone={stone.name}] > g", "transform")[0]
}

pub fn angles(tab: BrowserTab) -> List<F64> { Stone.all.map(stone => angle_of(tab, stone)) }

pub fn turning(tab: BrowserTab) -> List<Stone> {
  before = angles(tab)
  wait(400ms)
  after = angles(tab)
  Stone.all.filter(stone => before[Int(stone)] != after[Int(stone)])
}
