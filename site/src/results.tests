import test_tabs { BrowserTab, becomes_true, css, role, wait }
import ./picture/anatomy { perch_of }
import ./rules/species { Species }
import ./rules/stones { Pair }
import ./sailing { build, drop_at, grab, idlers, numbers_in, paddle, position_of, set_sail }

with test_tabs

test "a race that ends in mid-drag is tallied, and the next one starts afresh" {
  set_time_limit(240s)
  tab = set_sail()
  expect becomes_true(60s, () => tab.count(css(".wishes.beside")) == 1)

  // Tern Rock comes within reach after 160 of the 1200 meters, which is 60 of the chart's 450.
  expect numbers_in(tab, ".marker.player", "transform")[0].is_near(440.0, 1.0)
  grab(tab, paddle.position())
  drop_at(tab, position_of(tab, ".land"))

  grab(tab, perch_of(:barnacles))
  wait(300s)
  tab.pointer_up()
  expect tab.is_visible("The dawdler wins")
  expect tab.texts(css(".tally.player dd")) == ["6", "6", "0", "0", "0", "0"]

  // A dawdler grants the best wish at each island, and no other.
  expect tab.texts(css(".tally.rival dd")) == ["57", "6", "8", "8", "10", "25"]
  expect tab.texts(css(".standing.rival small"))[0].ends_with(" 0 m to go")

  tab.click("Old salt (fierce)")
  expect tab.count(role(:dialog)) == 0 and tab.count(css(".part, .held")) == 0
  expect tab.texts(css(".standing strong")) == ["You 0 pts", "Old salt 0 pts"]
  expect tab.texts(css(".standing.player small")) == ["0 m/s · 1200 m to go"]
  expect idlers(tab) == ["ratchet", "belt", "paddle", "gear ×2"]
}

fn toss_idlers(tab: BrowserTab) {
  for species in Species.all {
    while tab.count(css(".player .idlers.{species.name}")) > 0 {
      tab.press_in("Pick up {species.phrase}", "enter")
      tab.press_in("Throw overboard", "enter")
    }
  }
}

test "a light raft with an engine on each float beats the dawdler home" {
  set_time_limit(240s)
  tab = set_sail()

  // The first batch of the supply has all of these, in whatever order it comes.
  wait(54s)
  build(tab, [:crab(Pair(:m, :stern)), :weed(Pair(:m, :l)), :scallop(:l)])
  build(tab, [:weed(Pair(:c, :g)), :scallop(:g)])
  while tab.count(role(:dialog)) == 0 {
    toss_idlers(tab)
    wait(20s)
  }

  expect tab.is_visible("You win!")
  expect tab.texts(css(".tally.player dd")) == ["25", "0", "0", "0", "0", "25"]

  // The results can be put aside and brought back, but the finished raft can't be changed.
  tab.press("escape")
  grab(tab, paddle.position())
  tab.pointer_up()
  expect tab.count(css(".held")) == 0 and tab.count(css(".player .part.scallop")) == 3
  tab.click("Results")
  expect tab.is_visible("You win!")
}
