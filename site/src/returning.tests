// A passenger that's put down where it was picked up goes back to what it was doing.
import test_tabs { BrowserTab, css, wait }
import ./hand { turning }
import ./picture/anatomy { perch_of }
import ./rules/paddles { shells_of }
import ./rules/point { Point }
import ./rules/stones { Pair, Stone }
import ./sailing { angle_of, belt, drawn_at, drop_at, grab, paddle, passengers, point_to, set_sail }

with test_tabs

// The belt's western run, just under stone a.
const belt_by_a = Point { x: -240.0, y: -140.0 }

fn click_at(tab: BrowserTab, point: Point) {
  point_to(tab, point)
  tab.pointer_down()
  tab.pointer_up()
}

test "two clicks in one spot on the belt or a shell, at once or 3 s apart, leave the engine alone" {
  set_time_limit(120s)
  tab = set_sail()
  before = passengers(tab)
  for pause in [0s, 3s] {
    for part in 0..3 {
      (one, other) = shells_of(:c, angle_of(tab, :c).to_radians())
      spot = drawn_at(tab, [belt_by_a, one, other][part])
      click_at(tab, spot)
      expect tab.count(css(if part == 0 { ".held .leaf" } else { ".held .scallop" })) > 0
      wait(if part == 0 { pause } else { 0s })
      click_at(tab, spot)
      expect passengers(tab) == before
    }
  }

  wait(1s)
  expect turning(tab) == [:bow, :a, :c, :stern]
}

test "a part that's put down farther off goes to the place that's there" {
  set_time_limit(120s)
  tab = set_sail()
  wait(1s)
  click_at(tab, drawn_at(tab, belt_by_a))
  click_at(tab, drawn_at(tab, Pair(:a, :d).middle()))
  expect tab.is_visible("Pull out the weed between medium stone 1 and medium stone 4")
  expect turning(tab) == [:bow, :a, :d, :stern]
  grab(tab, paddle.position())
  drop_at(tab, drawn_at(tab, Stone.e.center()))
  expect tab.is_visible("Pull out the scallop on medium stone 5")
}
