import test_tabs { becomes_true, css, wait }
import ./picture/anatomy { nook_of }
import ./rules/species { Species }
import ./rules/stones { Pair }
import ./sailing { drop_at, grab, numbers_in, paddle, position_of, set_sail }

with test_tabs

test "the same creature drifts down on both rafts, and sinks both by its weight" {
  set_time_limit(120s)
  tab = set_sail()
  wait(4s)
  name = tab.attribute(css(".player .drifter"), "data-species") else panic("nothing is drifting")
  expect tab.attribute(css(".rival .drifter"), "data-species") == name
  weight = (Species.from_name(name) else panic("that's no species")).weight

  wait(4s)
  expect tab.texts(css(".weight")) == ["{8 + weight}", "{8 + weight}"]
  for side in ["player", "rival"] {
    expect numbers_in(tab, ".{side} .vessel", "transform")[4] == F64(60 + 2 * weight)
  }
}

test "an island takes the working scallop that it wishes for, and sends a crab back to work" {
  set_time_limit(120s)
  tab = set_sail()
  expect becomes_true(60s, () => tab.count(css(".wishes.beside")) == 1)
  expect tab.texts(css(".wish")) == ["+2", "+3", "+6"]

  grab(tab, nook_of(Pair(:bow, :a)))
  drop_at(tab, position_of(tab, ".land"))
  expect tab.count(css(".player .part.crab")) == 1 and tab.count(css(".player .settler")) == 0

  grab(tab, paddle.position())
  drop_at(tab, position_of(tab, ".land"))
  expect tab.count(css(".player .part.scallop")) == 0 and tab.count(css(".player .settler")) == 1
  expect tab.texts(css(".standing.player strong")) == ["You 6 pts"]
  expect tab.count(css(".rival .settler")) == 0

  // That was the only paddle, so the raft coasts to a stop.
  wait(20s)
  expect tab.texts(css(".standing.player small"))[0].starts_with("0 m/s")
}

test "a rival that's behind is drawn to the east, and an island comes from the west" {
  set_time_limit(120s)
  tab = set_sail()
  wait(10s)
  expect position_of(tab, "#scene > g > .rival").x > 100.0
  expect tab.texts(css(".standing.rival small")) == ["0 m/s · 1200 m to go"]
  expect not tab.texts(css(".standing.player small"))[0].starts_with("0 m/s")

  // It comes within reach 150 units from the edge of a picture that's 1489 wide.
  expect becomes_true(60s, () => tab.count(css(".wishes.beside")) == 1)
  expect position_of(tab, ".land").x.is_near(-594.0, 15.0)
}

test "an island that has gone by fades, and sends the scallop that it wished for back to work" {
  set_time_limit(120s)
  tab = set_sail()
  expect becomes_true(60s, () => tab.count(css(".wishes.beside")) == 1)
  expect becomes_true(120s, () => tab.count(css(".wishes.beside")) == 0)
  expect position_of(tab, ".land").x.is_near(594.0, 15.0)

  grab(tab, paddle.position())
  expect tab.count(css(".held .scallop")) > 0
  drop_at(tab, position_of(tab, ".land"))
  expect tab.count(css(".player .part.scallop")) == 1
  expect tab.texts(css(".standing.player strong")) == ["You 0 pts"]
}
