import test_tabs { BrowserTab, becomes_true, css, open_tab, wait }
import ./helpers/keys { fit_by_keys, pull_by_keys, toss_by_keys }
import ./helpers/looking {
  angles, deck_of, drawn_at, meters_to_go, numbers_in, position_of, water_at,
}
import ./helpers/pointing { build, grab }
import ./helpers/sailing { open_game, set_sail, set_sail_by_keys }
import ./picture/anatomy { perch_of }
import ./rules/point { Point }
import ./rules/setups { paddle, ratchet, taught_engine }
import ./rules/stones { Stone }

with test_tabs

test "dragging works, and nothing is cut off or covered, in windows of many shapes" {
  set_time_limit(120s)
  (width, height) =
    each((320, 454), (360, 520), (375, 640), (800, 370), (600, 600), (820, 1180), (1366, 650))
  tab = open_tab("/")
  tab.resize(width, height)
  build(tab, [ratchet])
  expect tab.count(css(".player .stone.ahead")) == 1

  grab(tab, perch_of(:weed))
  footer = tab.bounding_box(css("footer"))
  for selector in [".player .vessel", ".player .weight", ".eddy"] {
    box = tab.bounding_box(css(selector))
    expect box.x >= 0.0 and box.x + box.width <= F64(width) and not box.overlaps(footer)
  }
}

// The windows in which one of these things isn't wholly between the scoreboard and the advice.
fn windows_that_hide(tab: BrowserTab, selector: Str) -> List<(Int, Int)> {
  var hiding = List<(Int, Int)>()
  for width in [320, 375, 400, 500, 561, 701, 1400] {
    for height in [350, 420, 501, 560, 640, 760, 1000] {
      tab.resize(width, height)
      (header, footer) = (tab.bounding_boxes(css("header > *")), tab.bounding_box(css("footer")))
      is_clear = tab.bounding_boxes(css(selector)).all(box => {
        header.all(above => above.y + above.height <= box.y) and box.y + box.height <= footer.y
      })

      if not is_clear { hiding.push((width, height)) }
    }
  }

  hiding
}

test "the raft, its weight, the eddy and an island's wishes are in the clear in every window" {
  set_time_limit(240s)
  tab = open_game()

  // No advice is longer than the first lesson.
  tab.press_in("Pick up a crab", "enter")
  over_raft = windows_that_hide(tab, ".player .vessel, .player .weight, .eddy")
  tab.press("escape")

  fit_by_keys(tab, taught_engine)
  expect becomes_true(60s, () => tab.count(css(".wishes.beside")) == 1)
  expect (over_raft, windows_that_hide(tab, ".wishes")) == ([], [])
}

test "the heaviest raft is clear of the footer in every window, and shows its weight" {
  set_time_limit(240s)
  tab = set_sail_by_keys()
  wait(1s)

  // This raft stands still and keeps everyone, with a paddle hanging straight down from its keel.
  pull_by_keys(tab, paddle)
  fit_by_keys(tab, [:scallop(:i)])
  wait(195s)
  lowest = ".player :is(.pumice, .part.scallop .scallop, .staff, .caption)"
  for _ in 0..5 {
    wait(250ms)
    expect_afloat(tab, "player", 62)
    footer = tab.bounding_box(css("footer"))
    expect tab.bounding_boxes(css(lowest)).all(box => box.y + box.height <= footer.y)
  }

  expect windows_that_hide(tab, lowest) == []
}

test "a float with nothing to drive is drawn on the surface that's drawn" {
  set_time_limit(120s)
  tab = open_tab("/")
  for _ in 0..6 {
    wait(700ms)
    at = numbers_in(tab, ".player .float.bow", "transform")
    float = drawn_at(tab, Point { x: at[0], y: at[1] })
    outline = numbers_in(tab, ".player .foam", "d")
    nearest =
      outline.chunks(2).map(xy => Point { x: xy[0], y: xy[1] }).min_by(it => (it.x - float.x).abs())
    expect nearest is some(water) and water.y.is_near(float.y, 2.5)
  }
}

fn expect_afloat(tab: BrowserTab, side: Str, weight: Int) {
  draft = F64(44 + 2 * weight)
  expect tab.texts(css(".{side} .weight")) == ["{weight}"]
  expect numbers_in(tab, ".{side} .level", "d") == [-280.0, -draft, 366.0]
  expect numbers_in(tab, ".{side} .sunk", "y") == [-draft]
  expect numbers_in(tab, ".{side} .sunk", "height") == [F64(2 * weight)]

  // The marks ride with the hull, which is let down until the level line is in the water.
  expect numbers_in(tab, ".{side} g:has(> .draft)", "transform")
    == numbers_in(tab, ".{side} .vessel", "transform")
  deck = deck_of(tab, side)
  expect deck.draft == draft
  outline = numbers_in(tab, ".{side} .foam", "d")
  under_hull = List.filled_by(56, i => water_at(outline, -275.0 + 10.0 * F64(i)))
  expect deck.heave.is_near(under_hull.sum() / 56.0, 0.5)

  // However low the hull is, a float stays on top, unless a paddle holds it back.
  if tab.count(css(".{side} .part.scallop")) > 0 { return }
  float = deck.locate(position_of(tab, ".{side} .float.stern"))
  expect float.y.is_near(water_at(outline, float.x), 2.0)
}

test "each raft is drawn as deep in the water as its own weight, which its marks show" {
  set_time_limit(120s)
  tab = open_game()
  fit_by_keys(tab, [ratchet])
  for (species, weight) in [(Species.scallop, 6), (:weed, 5), (:barnacles, 4)] {
    toss_by_keys(tab, species)
    wait(1s)
    expect_afloat(tab, "player", weight)
    expect_afloat(tab, "rival", 8)
  }

  // By the second spell of swell, two batches have boarded, which weigh 16 and 11.
  wait(96s)
  expect_afloat(tab, "player", 4 + 27)
  rival_weight = tab.texts(css(".rival .weight"))[0].to_int() else panic("that's no weight")
  expect rival_weight > 8 and rival_weight != 4 + 27
  expect_afloat(tab, "rival", rival_weight)
}

test "the belt and the paddle are drawn moving with their stones, and counterclockwise" {
  set_time_limit(120s)
  tab = set_sail()
  wait(3s)
  degrees = angles(tab)
  (pulley, hub) = (degrees[Int(Stone.a)], degrees[Int(Stone.c)])
  expect pulley < -90.0
  expect numbers_in(tab, ".player .part.scallop > g", "transform") == [-133.0, -70.0, hub]

  // The belt runs at 0.66 of the stone's radius, which is 36.
  travel = numbers_in(tab, ".player .belt", "stroke-dashoffset")[0]
  expect travel.is_near(pulley.to_radians() * 23.76, 0.2)
}

test "the flecks in the water slide east only as fast as the raft goes west" {
  tab = open_game()
  at_rest = numbers_in(tab, ".flecks", "transform")[0]
  wait(3s)
  expect numbers_in(tab, ".flecks", "transform") == [at_rest]

  // A meter is 26 units, and the meters to go are rounded up.
  fit_by_keys(tab, taught_engine)
  wait(8s)
  meters = (numbers_in(tab, ".flecks", "transform")[0] - at_rest) / 26.0
  expect meters > 10.0 and (1200.0 - meters).ceil() == F64(meters_to_go(tab))
}

test "random clicks and keys break nothing" {
  set_time_limit(240s)
  tab = open_game()
  tab.run_random_steps(40)
}
