// A passenger that's put down where it was picked up goes back to what it was doing.
import test_tabs { BoundingBox, BrowserTab, css, wait }
import ./helpers/keys { fit_by_keys }
import ./helpers/looking { angle_of, drawn_at, passengers, turning }
import ./helpers/pointing { click_at, drop_at, grab, point_to, tap_at, touch_at }
import ./helpers/sailing { open_game, set_sail }
import ./picture/anatomy { perch_of }
import ./picture/camera { Camera }
import ./picture/frame { Frame }
import ./rules/paddles { shells_of }
import ./rules/point { Point }
import ./rules/setups { belt, paddle, ratchet }
import ./rules/stones { Pair, Stone }

with test_tabs

// The belt's western run, just under stone a.
const belt_by_a = Point { x: -240.0, y: -140.0 }

test "two clicks in one spot on the belt or a shell, at once or 3 s apart, leave the engine alone" {
  set_time_limit(120s)
  tab = set_sail()
  before = passengers(tab)
  for pause in [0s, 3s] {
    for part in 0..3 {
      (one, other) = shells_of(:c, angle_of(tab, :c).to_radians())
      spot = drawn_at(tab, [belt_by_a, one, other][part])
      click_at(tab, :picture(spot))
      expect tab.count(css(if part == 0 { ".held .leaf" } else { ".held .scallop" })) > 0
      wait(if part == 0 { pause } else { 0s })
      click_at(tab, :picture(spot))
      expect passengers(tab) == before
    }
  }

  wait(1s)
  expect turning(tab) == [:bow, :a, :c, :stern]
}

test "a part that's put down farther off goes to the place that's there" {
  set_time_limit(120s)
  tab = set_sail()
  wait(1s)
  click_at(tab, :picture(drawn_at(tab, belt_by_a)))
  click_at(tab, :picture(drawn_at(tab, Pair(:a, :d).middle())))
  expect tab.is_visible("Pull out the weed between medium stone 1 and medium stone 4")
  expect turning(tab) == [:bow, :a, :d, :stern]
  grab(tab, paddle.position())
  drop_at(tab, :picture(drawn_at(tab, Stone.e.center())))
  expect tab.is_visible("Pull out the scallop on medium stone 5")
}

type Way = clicks | taps | drag

fn boxes_of(tab: BrowserTab, selector: Str) -> List<BoundingBox> {
  if tab.count(css(selector)) == 0 { [] } else { tab.bounding_boxes(css(selector)) }
}

test "whoever any spot picks up goes back from within 10 pixels of it, as the preview says" {
  set_time_limit(480s)
  (way, width) = each((Way.clicks, 1280), (:taps, 390), (:drag, 600))
  tab = open_game()
  tab.resize(width, 800)
  pixel = Camera.fitting(Frame { width, height: 800 }).pixel

  // This engine makes no stroke, so the raft rides the waves but nobody else boards it.
  fit_by_keys(tab, [ratchet, belt, :barnacles(:d), :scallop(:g)])
  before = passengers(tab)
  var lifted = 0
  hull =
    List.filled_by(48, i => Point { x: -280.0 + 38.0 * F64(i % 8), y: -210.0 + 34.0 * F64(i / 8) })
  perch = List.filled_by(6, i => perch_of(:barnacles) + Point.polar(44.0, F64(i)))
  for at, aboard in hull + perch {
    spot = drawn_at(tab, aboard)
    if way == :taps {
      tap_at(tab, :picture(spot))
    } else {
      point_to(tab, :picture(spot))
      tab.pointer_down()
    }

    if way == :clicks { tab.pointer_up() }
    if tab.count(css(".held")) == 0 {
      if way == :drag { tab.pointer_up() }
      continue
    }

    lifted += 1
    if way == :drag { point_to(tab, :picture(spot + Point { x: 200.0 })) }
    wait(500ms)
    nearby = spot + Point.polar(9.9 * pixel, F64(at))
    if way == :taps { touch_at(tab, :picture(nearby)) } else { point_to(tab, :picture(nearby)) }

    previewed = boxes_of(tab, ".preview")
    was_idle = tab.count(css(".player .part")) == 4
    if way == :clicks { tab.pointer_down() }
    if way == :taps { tab.finger_up() } else { tab.pointer_up() }
    expect passengers(tab) == before
    if was_idle {
      expect previewed == []
    } else {
      expect previewed is [preview] and boxes_of(tab, ".player .part").has(preview)
    }
  }

  // The other spots are bare stone or sky.
  expect lifted >= 25
}

test "from 11 pixels away, the weed goes to the nearest gap" {
  set_time_limit(120s)
  width = each(390, 1280)
  tab = set_sail()
  tab.resize(width, 800)
  spot = drawn_at(tab, belt_by_a)
  pixel = Camera.fitting(Frame { width, height: 800 }).pixel
  click_at(tab, :picture(spot))
  click_at(tab, :picture(spot - Point { x: 11.0 * pixel }))
  expect tab.is_visible("Pull out the weed between the bow rocker and large stone 2")
}
