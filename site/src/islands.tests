import test_tabs { BrowserTab, becomes_true, css, wait }
import ./helpers/keys { fit_by_keys, pull_by_keys }
import ./helpers/looking {
  angle_of, deck_of, drawn_at, meters_to_go, numbers_in, position_of, totals,
}
import ./helpers/pointing { drop_at, grab, touch_at }
import ./helpers/sailing { embarked, opened_with, sail_on, set_sail, set_sail_by_keys }
import ./helpers/saves { before_last_leg }
import ./picture/anatomy { nook_of, perch_of }
import ./rules/point { Point }
import ./rules/setups { paddle, taught_engine }
import ./rules/species { Species }
import ./rules/stones { Pair }

with test_tabs

fn drag_ashore(tab: BrowserTab, aboard: Point) {
  grab(tab, aboard)
  drop_at(tab, :picture(position_of(tab, ".land")))
}

test "the same creature drifts down on both rafts, and sinks both by its weight" {
  set_time_limit(120s)
  tab = set_sail()
  wait(4s)
  name = tab.attribute(css(".player .drifter"), "data-species") else panic("nothing is drifting")
  expect tab.attribute(css(".rival .drifter"), "data-species") == name
  weight = (Species.from_name(name) else panic("that's no species")).weight

  wait(4s)
  expect tab.texts(css(".weight")) == ["{8 + weight}", "{8 + weight}"]
  for side in ["player", "rival"] { expect deck_of(tab, side).draft == F64(60 + 2 * weight) }
}

test "an island takes the working scallop that it wishes for, and sends a crab back to work" {
  set_time_limit(120s)
  tab = set_sail()
  expect becomes_true(60s, () => tab.count(css(".wishes.beside")) == 1)
  expect tab.texts(css(".wish")) == ["+2", "+3", "+6"]

  drag_ashore(tab, nook_of(Pair(:bow, :a)))
  expect tab.count(css(".player .part.crab")) == 1 and tab.count(css(".player .settler")) == 0

  drag_ashore(tab, paddle.position())
  expect tab.count(css(".player .part.scallop")) == 0 and tab.count(css(".player .settler")) == 1
  expect tab.texts(css(".standing.player strong")) == ["You 6 pts"]
  expect tab.count(css(".rival .settler")) == 0

  // That was the only paddle, so the raft coasts to a stop.
  wait(20s)
  expect tab.texts(css(".standing.player small"))[0].starts_with("0 m/s")
}

test "a rival that's behind is drawn to the east, and an island comes from the west" {
  set_time_limit(120s)
  tab = set_sail()
  wait(10s)
  expect position_of(tab, "#scene > g > .rival").x > 100.0
  expect tab.texts(css(".standing.rival small")) == ["0 m/s · 1200 m to go"]
  expect not tab.texts(css(".standing.player small"))[0].starts_with("0 m/s")

  // It comes within reach 150 units from the edge of a picture that's 1489 wide.
  expect becomes_true(60s, () => tab.count(css(".wishes.beside")) == 1)
  expect position_of(tab, ".land").x.is_near(-594.0, 15.0)
}

test "an island that has gone by fades, and sends the scallop that it wished for back to work" {
  set_time_limit(120s)
  tab = set_sail()
  expect becomes_true(60s, () => tab.count(css(".wishes.beside")) == 1)
  expect becomes_true(120s, () => tab.count(css(".wishes.beside")) == 0)
  expect position_of(tab, ".land").x.is_near(594.0, 15.0)

  grab(tab, paddle.position())
  expect tab.count(css(".held .scallop")) > 0
  drop_at(tab, :picture(position_of(tab, ".land")))
  expect tab.count(css(".player .part.scallop")) == 1
  expect tab.texts(css(".standing.player strong")) == ["You 0 pts"]
  expect tab.texts(css(".advice")) == ["Too late! Tern Rock has gone by."]
}

test "a drop that's too early, unwished for or already granted is refused with the reason" {
  set_time_limit(120s)
  tab = set_sail()
  expect becomes_true(60s, () => meters_to_go(tab) <= 1050)
  expect tab.texts(css(".land .reach")) == ["Out of reach"]
  drag_ashore(tab, paddle.position())
  expect tab.texts(css(".advice")) == ["Tern Rock isn't in reach yet."]
  expect tab.count(css(".player .part")) == 3

  expect becomes_true(60s, () => tab.count(css(".wishes.beside")) == 1)
  drag_ashore(tab, nook_of(Pair(:bow, :a)))
  expect tab.texts(css(".advice")) == ["Tern Rock has no wish for a crab."]
  expect tab.count(css(".player .part")) == 3

  for _ in 0..2 { drag_ashore(tab, perch_of(:barnacles)) }
  expect tab.texts(css(".advice")) == ["You've already landed barnacles on Tern Rock."]
  expect totals(tab)[0] == "You 2 pts"
}

test "with 932 and 1046 m to go, Tern Rock is named, clear of both rafts, and only in our reach" {
  set_time_limit(120s)
  tab = set_sail_by_keys()
  expect becomes_true(90s, () => meters_to_go(tab) <= 941)
  pull_by_keys(tab, paddle)
  expect becomes_true(60s, () => meters_to_go(tab, "rival") <= 1046)
  expect 930 <= meters_to_go(tab) <= 934
  expect tab.texts(css(".land .name")) == ["Tern Rock"]
  expect tab.texts(css(".land .reach")) == ["In reach: only you"]
  for (width, height) in [(1280, 800), (320, 350), (390, 800)] {
    tab.resize(width, height)
    island = tab.bounding_box(css(".land"))
    expect tab.bounding_boxes(css(".vessel")).all(raft => raft.y >= island.y + island.height)

    // One backing holds all of the words.
    (backing, words) = (tab.bounding_box(css(".reach rect")), tab.bounding_box(css(".reach text")))
    expect backing.x < words.x and words.x + words.width < backing.x + backing.width
    expect backing.overlaps(words) and backing.height >= words.height >= 11.0
  }
}

test "an island says which rafts have it in reach, as they come and go" {
  set_time_limit(120s)
  tab = set_sail_by_keys()
  expect becomes_true(60s, () => tab.count(css(".reach")) == 1)
  var seen = Set<Text>()
  while meters_to_go(tab) > 880 {
    words = tab.texts(css(".reach"))[0]
    near = ["player", "rival"].map(side => 920 < meters_to_go(tab, side) <= 1040)
    expect words == reach_words(near[0], near[1])
    seen.add(words)
    wait(1s)
  }

  expect seen == Set.of<Text>([
    "Out of reach",
    "In reach: only you",
    "In reach: both",
    "In reach: only rival",
  ])
}

test "in a voyage, the island and the chart show who took each wish, and a late drop is told why" {
  set_time_limit(120s)
  tab = embarked(7, "Dawdler")
  tab.click("To the raft")
  fit_by_keys(tab, taught_engine)
  wait(33s)
  pull_by_keys(tab, paddle)
  tab.press_in("Pick up weed", "enter")
  tab.press_in("Put ashore on Twin Palms", "enter")
  expect tab.texts(css(".wish")) == ["you", "+12", "+8"]

  tab.press_in("Pick up a turtle", "enter")
  tab.focus("Put ashore on Twin Palms")
  expect becomes_true(60s, () => tab.texts(css(".wish")) == ["you", "rival", "+8"])
  if each("at the same instant", "a second later") == "at the same instant" {
    tab.press("enter")
    expect tab.texts(css(".wish")) == ["you", "both", "+8"]
    expect totals(tab) == ["You 20 pts", "Dawdler 12 pts"]
    return
  }

  wait(1s)
  tab.press("enter")
  expect tab.texts(css(".advice")) == ["Too late! The rival got there first with a turtle."]
  expect totals(tab) == ["You 8 pts", "Dawdler 12 pts"]
  expect tab.count(css(".player .idlers.turtle")) == 1
    and tab.count(css(".chart [data-taker]")) == 2
  expect tab.count(css(".wished:has(.leaf) [data-taker=player]")) == 1
  expect tab.count(css(".wished:has(.turtle) [data-taker=rival]")) == 1
  wait(6s)
  expect not tab.has_text(css(".advice"), "Too late!")
}

test "a scallop that's beaten to its wish while it's in the hand goes back to work" {
  set_time_limit(120s)
  tab = opened_with(before_last_leg())
  sail_on(tab)
  wait(28s)
  expect becomes_true(10s, () => tab.count(css(".wishes.beside")) == 1)
  expect tab.texts(css(".wish")) == ["+5", "+9", "+5"]
  (is_touch, hub) = (each(false, true), drawn_at(tab, paddle.position()))
  if is_touch { touch_at(tab, :picture(hub)) } else { grab(tab, paddle.position()) }
  expect becomes_true(60s, () => tab.texts(css(".wish")) == ["+5", "rival", "+5"])
  wait(1s)
  expect tab.count(css(".player .part.scallop")) == 0

  island = position_of(tab, ".land")
  if is_touch {
    tab.finger_move(css("#scene"), island.x, island.y)
    tab.finger_up()
  } else {
    drop_at(tab, :picture(island))
  }

  expect tab.texts(css(".advice")) == ["Too late! The rival got there first with a scallop."]
  expect totals(tab) == ["You 39 pts", "Dawdler 40 pts"]
  before = angle_of(tab, :c)
  wait(1s)
  expect numbers_in(tab, ".player .part.scallop > g", "transform")
    == [-133.0, -70.0, angle_of(tab, :c)]
  expect angle_of(tab, :c) < before
}
