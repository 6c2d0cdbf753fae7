import test_tabs { BrowserTab, css, open_tab, wait }
import ./helpers/keys { toss_by_keys }
import ./helpers/looking { angle_of, deck_of, drawn_at, idlers, position_of, turning }
import ./helpers/pointing { build, drop_at, grab, point_to, tap_at, touch_at }
import ./helpers/sailing { open_game, set_sail }
import ./picture/anatomy { nook_of, perch_of }
import ./picture/shapes { moved_to }
import ./rules/setups { belt, paddle, ratchet }
import ./rules/species { Species }
import ./rules/stones { Pair, Stone }

with test_tabs

fn draft(tab: BrowserTab) -> F64 { deck_of(tab).draft }

test "dragging parts into place sets stones turning, and lifting one stops just what it drove" {
  set_time_limit(120s)
  tab = open_tab("/")
  build(tab, [ratchet, belt, paddle, :barnacles(:c), :barnacles(:e)])
  expect idlers(tab).is_empty()
  expect turning(tab) == [:bow, :a, :c, :e, :stern]

  point_to(tab, :picture(drawn_at(tab, nook_of(Pair(:bow, :a)))))
  expect tab.count(css(".dependent")) == 3
  for stone in [Stone.a, Stone.c, Stone.e] {
    expect tab.count(css(".dependent[transform='{moved_to(stone.center())}']")) == 1
  }

  tab.pointer_down()
  expect turning(tab) == [:bow, :stern]

  tab.press("escape")
  tab.pointer_up()
  expect turning(tab) == [:bow, :a, :c, :e, :stern]
}

test "one click picks a passenger up, and another puts it down" {
  set_time_limit(120s)
  tab = open_tab("/")
  grab(tab, perch_of(:crab))
  tab.pointer_up()
  expect idlers(tab) == ["belt", "paddle", "gear ×2"]
  expect tab.count(css(".opening")) == 16 and tab.count(css(".opening.moving")) == 2
  grab(tab, ratchet.position())
  tab.pointer_up()
  expect tab.count(css(".player .part.crab")) == 1 and tab.count(css(".opening")) == 0
}

test "a right click picks nobody up, where a left one does" {
  tab = open_tab("/")
  crab = css(".player .idlers.crab > g > .crab")
  tab.right_click(crab)
  expect tab.count(css(".held")) == 0 and idlers(tab) == ["ratchet", "belt", "paddle", "gear ×2"]
  tab.click(crab)
  expect tab.count(css(".held .crab")) > 0
}

test "a tapped passenger stays in sight until a second tap puts it down" {
  set_time_limit(120s)
  tab = open_tab("/")
  for (aboard, held_count) in [(perch_of(:crab), 1), (ratchet.position(), 0)] {
    point = drawn_at(tab, aboard)
    tap_at(tab, :picture(point))
    expect tab.count(css(".held")) == held_count
  }

  expect tab.count(css(".player .part.crab")) == 1
}

test "a part that's dropped on nothing goes back to the driftwood, and still weighs the same" {
  set_time_limit(120s)
  tab = open_tab("/")
  build(tab, [paddle])
  grab(tab, paddle.position())
  expect draft(tab) == 60.0
  drop_at(tab, :picture(Point { x: -500.0, y: -100.0 }))
  expect idlers(tab).has("paddle") and tab.count(css(".player .part")) == 0
  expect draft(tab) == 60.0
}

test "throwing the crab overboard lifts the raft by its weight" {
  set_time_limit(120s)
  tab = open_tab("/")
  grab(tab, perch_of(:crab))
  expect tab.count(css(".eddy.aimed")) == 0
  point_to(tab, :picture(position_of(tab, ".eddy")))
  expect tab.count(css(".eddy.aimed")) == 1
  tab.pointer_up()
  expect idlers(tab) == ["belt", "paddle", "gear ×2"]
  expect draft(tab) == 54.0 and tab.texts(css(".weight")) == ["8", "5"]
}

test "a laden raft in a square window can still throw a scallop overboard" {
  set_time_limit(120s)
  tab = set_sail()
  tab.resize(700, 700)
  wait(160s)
  laden = draft(tab)
  grab(tab, perch_of(:scallop))
  drop_at(tab, :picture(position_of(tab, ".eddy") - Point { x: 30.0 }))
  expect (tab.count(css(".player .part.scallop")), draft(tab)) == (1, laden - 4.0)
}

test "a place that would jam says so, and is refused" {
  set_time_limit(120s)
  tab = open_tab("/")
  build(tab, [ratchet, :barnacles(:bow)])
  grab(tab, perch_of(:barnacles))
  point_to(tab, :picture(drawn_at(tab, Stone.a.center())))
  expect tab.texts(css(".opening.jamming")) == ["would jam"]
  tab.pointer_up()
  expect idlers(tab) == ["belt", "paddle", "gear"]
}

test "a crab that would close a loop of still stones marks both rings, and isn't let in" {
  set_time_limit(120s)
  tab = open_tab("/")
  build(tab, [:barnacles(:a), :barnacles(:b)])
  grab(tab, perch_of(:crab))
  point_to(tab, :picture(drawn_at(tab, ratchet.position())))
  expect tab.count(css(".culprit")) == 0
  point_to(tab, :picture(drawn_at(tab, Pair(:a, :b).middle())))
  expect tab.texts(css(".opening.jamming")) == ["would jam"] and tab.count(css(".culprit")) == 2
  for stone in [Stone.a, Stone.b] {
    expect tab.count(css(".culprit.barnacles > [transform^='{moved_to(stone.center())}']")) == 1
  }

  tab.pointer_up()
  expect idlers(tab) == ["ratchet", "belt", "paddle"] and tab.count(css(".culprit")) == 0
  build(tab, [:weed(Pair(:bow, :b))])
  wait(1s)
  expect tab.count(css(".player .stone.rocking")) == 4
  expect angle_of(tab, :a) * angle_of(tab, :b) < 0.0
}

test "a second finger that only taps is ignored, and an interrupted touch puts the part back" {
  set_time_limit(120s)
  tab = open_tab("/")
  build(tab, [paddle])
  (hub, crab) = (drawn_at(tab, paddle.position()), drawn_at(tab, perch_of(:crab)))
  touch_at(tab, :picture(hub))
  tab.finger_move(css("#scene"), 0.0, -300.0)
  tab.finger_down(css("#scene"), crab.x, crab.y, finger: 2)
  tab.finger_up(finger: 2)
  expect tab.count(css(".held .scallop")) > 0 and tab.count(css(".player .part")) == 0
  expect position_of(tab, ".held") == Point { x: 0.0, y: -300.0 }
  tab.cancel_touch()
  expect tab.count(css(".held")) == 0 and tab.count(css(".player .part.scallop")) == 1
}

test "no tap of another finger, wherever it lands, disturbs a drag" {
  set_time_limit(120s)
  tab = open_tab("/")
  scene = css("#scene")
  (crab, place) = (drawn_at(tab, perch_of(:crab)), drawn_at(tab, ratchet.position()))

  // This finger is already resting on the water when the crab is picked up.
  tab.finger_down(scene, -450.0, 50.0, finger: 2)
  tab.finger_down(scene, crab.x, crab.y)
  tab.finger_up(finger: 2)
  tab.finger_move(scene, place.x, place.y)
  spots = [
    position_of(tab, ".eddy"),
    drawn_at(tab, perch_of(:weed)),
    drawn_at(tab, belt.position()),
  ]
  always(
    () => position_of(tab, ".held").distance_to(place) < 1.0 and tab.count(css(".preview")) == 1,
    () => {
      for spot in spots {
        tab.finger_down(scene, spot.x, spot.y, finger: 2)
        tab.finger_up(finger: 2)
      }
    },
  )

  tab.finger_up()
  expect tab.count(css(".player .stone.ahead")) == 1
    and idlers(tab) == ["belt", "paddle", "gear ×2"]
}

// Presses on every stone and perch, and returns how many of those picked someone up.
fn grabs_as_offered(tab: BrowserTab) -> Int {
  var grabs = 0
  for aboard in Stone.all.map(stone => stone.center()) + Species.all.map(perch_of) {
    point_to(tab, :picture(drawn_at(tab, aboard)))
    offered = tab.count(css(".can-grab"))
    tab.pointer_down()
    expect tab.count(css(".held")) == offered
    tab.press("escape")
    tab.pointer_up()
    grabs += offered
  }

  grabs
}

test "the cursor offers a grab exactly where a press takes one, before a race and after it" {
  set_time_limit(240s)
  tab = open_game()
  build(tab, [paddle])

  // Three perches are taken, and the paddle is on one stone with a shell over the next.
  expect grabs_as_offered(tab) == 5
  toss_by_keys(tab, :weed)
  wait(300s)
  tab.press("escape")
  expect tab.is_visible("The race is over.") and grabs_as_offered(tab) == 0
}
