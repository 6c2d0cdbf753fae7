import test_tabs { BrowserTab, becomes_true, css, role, wait }
import ./helpers/keys { fit_by_keys, pull_by_keys, toss_by_keys }
import ./helpers/looking { idlers, meters_to_go, numbers_in, position_of, text_of }
import ./helpers/pointing { build, drop_at, grab }
import ./helpers/sailing { set_sail, set_sail_by_keys }
import ./picture/anatomy { perch_of }
import ./rules/parts { Part }
import ./rules/race { dead_heat }
import ./rules/setups { paddle, ratchet }
import ./rules/species { Species }
import ./rules/stones { Pair }

with test_tabs

test "a race that ends in mid-drag is tallied, and the next one starts afresh" {
  set_time_limit(240s)
  tab = set_sail()
  expect becomes_true(60s, () => tab.count(css(".wishes.beside")) == 1)

  // Tern Rock comes within reach after 160 of the 1200 meters, which is 63 of the chart's 474.
  expect numbers_in(tab, ".marker.player", "transform")[0].is_near(448.8, 1.0)
  grab(tab, paddle.position())
  drop_at(tab, :picture(position_of(tab, ".land")))

  grab(tab, perch_of(:barnacles))
  wait(300s)
  tab.pointer_up()
  expect tab.is_visible("The dawdler wins")
  expect tab.texts(css(".tally.player dd")) == ["6", "6", "0", "0", "0", "0"]

  // A dawdler grants the best wish at each island, and no other.
  expect tab.texts(css(".tally.rival dd")) == ["57", "6", "8", "8", "10", "25"]
  expect tab.texts(css(".standing.rival small"))[0].ends_with(" 0 m to go")

  tab.click("Old salt (fierce)")
  expect tab.count(role(:dialog)) == 0 and tab.count(css(".part, .held")) == 0
  expect tab.texts(css(".standing strong")) == ["You 0 pts", "Old salt 0 pts"]
  expect tab.texts(css(".standing.player small")) == ["0 m/s · 1200 m to go"]
  expect idlers(tab) == ["ratchet", "belt", "paddle", "gear ×2"]
}

fn toss_idlers(tab: BrowserTab, keep: Species? = none) {
  for species in Species.all {
    if keep == species { continue }
    while tab.count(css(".player .idlers.{species.name}")) > 0 { toss_by_keys(tab, species) }
  }
}

test "a light raft with an engine on each float beats the dawdler home" {
  set_time_limit(240s)
  tab = set_sail()

  // The first batch of the supply has all of these, in whatever order it comes.
  wait(54s)
  build(tab, [:crab(Pair(:m, :stern)), :weed(Pair(:m, :l)), :scallop(:l)])
  build(tab, [:weed(Pair(:c, :g)), :scallop(:g)])
  while tab.count(role(:dialog)) == 0 {
    toss_idlers(tab)
    wait(20s)
  }

  expect tab.is_visible("You win!")
  expect tab.texts(css(".tally.player dd")) == ["25", "0", "0", "0", "0", "25"]

  // The results can be put aside and brought back, but the finished raft can't be changed.
  tab.press("escape")
  grab(tab, paddle.position())
  tab.pointer_up()
  expect tab.count(css(".held")) == 0 and tab.count(css(".player .part.scallop")) == 3
  expect tab.count(css(".can-grab")) == 0
  tab.click("Results")
  expect tab.is_visible("You win!")
}

test "a player who is first home still only ties or loses, if the rival has landed enough" {
  set_time_limit(240s)
  (lands_turtle, headline, tally) =
    each((false, "The dawdler wins", "25 0 0 0 0 25"), (true, "It's a tie", "32 0 0 0 7 25"))
  aft_crab = Part.crab(Pair(:m, :stern))
  tab = set_sail_by_keys()
  wait(54s)
  fit_by_keys(tab, [aft_crab, :weed(Pair(:m, :l)), :scallop(:l), :weed(Pair(:c, :g)), :scallop(:g)])
  while meters_to_go(tab) > 220 {
    toss_idlers(tab, keep: :turtle)
    wait(4s)
  }

  if lands_turtle {
    tab.press_in("Pick up a turtle", "enter")
    tab.press_in("Put ashore on Last Chance Cay", "enter")
  }

  // The player waits off the lighthouse until the dawdler has called at the last island.
  expect becomes_true(60s, () => meters_to_go(tab) < 70)
  for crab in [ratchet, aft_crab] { pull_by_keys(tab, crab) }
  expect becomes_true(200s, () => tab.texts(css(".standing.rival b")) == ["32 pts"])
  fit_by_keys(tab, [ratchet, aft_crab])
  wait(30s)

  expect tab.texts(css("h2")) == [headline]
    and tab.texts(css(".tally.player dd")).join(" ") == tally
  expect tab.texts(css(".tally.rival dd")) == ["32", "6", "8", "8", "10", "0"]
  expect tab.count(css(".dead-heat")) == 0
}

// No player could mirror the rival through the page, so this reads the results' markup.
test "a dead heat is shown as a tie, with the prize on both tallies" {
  race = dead_heat(true)
  tally = "25|Tern Rock|0|Two Palms|0|Cinder Cone|0|Last Chance Cay|0|First home|25"
  expect text_of(Outcome.html(race, :dawdler).into_text())
    == "It's a tie|The race took {clock_time(race.seconds)}.|A dead heat! Both rafts were first home.|You|{tally}|Dawdler|{tally}"
}

expect [0.0, 59.99, 60.0, 3725.5].map(clock_time) == ["0:00", "0:59", "1:00", "62:05"]
