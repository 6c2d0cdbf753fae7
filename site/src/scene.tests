import test_tabs { css, open_tab, wait }
import ./picture/anatomy { perch_of }
import ./rules/point { Point }
import ./rules/stones { Stone }
import ./sailing { angles, build, drawn_at, grab, numbers_in, ratchet, set_sail }

with test_tabs

test "dragging works, and nothing is cut off or covered, in windows of many shapes" {
  set_time_limit(120s)
  (width, height) = each((375, 640), (800, 370), (600, 600), (820, 1180), (1366, 650))
  tab = open_tab("/")
  tab.resize(width, height)
  build(tab, [ratchet])
  expect tab.count(css(".player .stone.ahead")) == 1

  grab(tab, perch_of(:weed))
  footer = tab.bounding_box(css("footer"))
  for selector in [".player .vessel", ".player .weight", ".eddy"] {
    box = tab.bounding_box(css(selector))
    expect box.x >= 0.0 and box.x + box.width <= F64(width) and not box.overlaps(footer)
  }
}

test "a float with nothing to drive is drawn on the surface that's drawn" {
  tab = open_tab("/")
  for _ in 0..6 {
    wait(700ms)
    at = numbers_in(tab, ".player .float.bow", "transform")
    float = drawn_at(tab, Point { x: at[0], y: at[1] })
    outline = numbers_in(tab, ".player .foam", "d")
    nearest =
      outline.chunks(2).map(xy => Point { x: xy[0], y: xy[1] }).min_by(it => (it.x - float.x).abs())
    expect nearest is some(water) and water.y.is_near(float.y, 2.5)
  }
}

test "the belt and the paddle are drawn moving with their stones, and counterclockwise" {
  set_time_limit(120s)
  tab = set_sail()
  wait(3s)
  degrees = angles(tab)
  (pulley, hub) = (degrees[Int(Stone.a)], degrees[Int(Stone.c)])
  expect pulley < -90.0
  expect numbers_in(tab, ".player .part.scallop > g", "transform") == [-133.0, -70.0, hub]

  // The belt runs at 0.66 of the stone's radius, which is 36.
  travel = numbers_in(tab, ".player .belt", "stroke-dashoffset")[0]
  expect travel.is_near(pulley.to_radians() * 23.76, 0.2)
}

test "random clicks and keys break nothing" {
  set_time_limit(240s)
  tab = open_tab("/")
  tab.set_frame_rate(4)
  tab.run_random_steps(40)
}
