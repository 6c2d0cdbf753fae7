// Two fingers are for the browser's zoom, and never for a passenger.
import test_tabs { css, wait }
import ./hand { turning }
import ./rules/point { Point }
import ./sailing { belt, drawn_at, set_sail }

with test_tabs

test "a pinch that begins with a finger on the weed leaves it at work" {
  set_time_limit(120s)
  tab = set_sail()
  (scene, weed) = (css("#scene"), drawn_at(tab, belt.position() + Point { x: -28.0 }))
  tab.finger_down(scene, weed.x, weed.y)
  tab.finger_down(scene, weed.x + 400.0, weed.y, finger: 2)
  tab.finger_move(scene, weed.x + 150.0, weed.y)
  tab.finger_move(scene, weed.x + 250.0, weed.y, finger: 2)
  tab.finger_up()
  tab.finger_up(finger: 2)
  wait(1s)
  expect tab.is_visible("Pull out the weed between medium stone 1 and small stone 3")
  expect turning(tab) == [:bow, :a, :c, :stern]
}
