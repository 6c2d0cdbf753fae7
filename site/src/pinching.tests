// Two fingers are for the browser's zoom, and never for a passenger.
import test_tabs { becomes_true, css, wait }
import ./helpers/looking { drawn_at, passengers, position_of, turning }
import ./helpers/sailing { set_sail }
import ./picture/anatomy { perch_of }
import ./picture/camera { Camera }
import ./picture/frame { Frame }
import ./rules/point { Point }
import ./rules/setups { belt, paddle }
import ./rules/stones { Stone }

with test_tabs

test "a pinch that begins with a finger on the weed leaves it at work" {
  set_time_limit(120s)
  tab = set_sail()
  (scene, weed) = (css("#scene"), drawn_at(tab, belt.position() + Point { x: -28.0 }))
  tab.finger_down(scene, weed.x, weed.y)
  tab.finger_down(scene, weed.x + 400.0, weed.y, finger: 2)
  tab.finger_move(scene, weed.x + 150.0, weed.y)
  tab.finger_move(scene, weed.x + 250.0, weed.y, finger: 2)
  tab.finger_up()
  tab.finger_up(finger: 2)
  wait(1s)
  expect tab.is_visible("Pull out the weed between medium stone 1 and small stone 3")
  expect turning(tab) == [:bow, :a, :c, :stern]
}

// What the first finger has done by the time that the second comes down.
type Beginning = touched | dragged | tapped_then_touched | came_second

test "no pinch moves, throws or lands a passenger, however it begins and wherever it ends" {
  set_time_limit(240s)
  tab = set_sail()
  expect becomes_true(60s, () => tab.count(css(".wishes.beside")) == 1)
  (scene, before) = (css("#scene"), passengers(tab))
  from = drawn_at(tab, each(paddle.position(), perch_of(:barnacles)))
  eddy = Camera.fitting(Frame { width: 1280, height: 800 }).eddy_at()
  ends = [drawn_at(tab, Stone.i.center()), eddy, position_of(tab, ".land")]
  for beginning in Beginning.all {
    for to in ends {
      // The other finger is on the sea or on the footer.
      for (other, x, y) in [(scene, -500.0, 50.0), (css(".advice"), 20.0, 10.0)] {
        if beginning == :came_second { tab.finger_down(other, x, y, finger: 2) }
        tab.finger_down(scene, from.x, from.y)
        if beginning == :dragged { tab.finger_move(scene, from.x + 60.0, from.y) }
        if beginning == :tapped_then_touched {
          tab.finger_up()
          tab.finger_down(scene, from.x + 60.0, from.y)
        }

        if beginning != :came_second { tab.finger_down(other, x, y, finger: 2) }
        tab.finger_move(scene, to.x, to.y)
        tab.finger_up(finger: 2)
        tab.finger_up()
        expect passengers(tab) == before
      }
    }
  }
}
