import test_tabs { becomes_true, css, role, wait }
import ./picture/anatomy { perch_of }
import ./sailing { drop_at, grab, idlers, numbers_in, paddle, position_of, set_sail }

with test_tabs

test "a race that ends in mid-drag is tallied, and the next one starts afresh" {
  set_time_limit(240s)
  tab = set_sail()
  expect becomes_true(60s, () => tab.count(css(".wishes.beside")) == 1)

  // Tern Rock comes within reach after 160 of the 1200 meters, which is 60 of the chart's 450.
  expect numbers_in(tab, ".marker.player", "transform")[0].is_near(440.0, 1.0)
  grab(tab, paddle.position())
  drop_at(tab, position_of(tab, ".land"))

  grab(tab, perch_of(:barnacles))
  wait(300s)
  tab.pointer_up()
  expect tab.is_visible("The dawdler wins")
  expect tab.texts(css(".tally.player dd")) == ["6", "6", "0", "0", "0", "0"]

  // A dawdler grants the best wish at each island, and no other.
  expect tab.texts(css(".tally.rival dd")) == ["57", "6", "8", "8", "10", "25"]
  expect tab.texts(css(".standing.rival small"))[0].ends_with(" 0 m to go")

  tab.click("Old salt (fierce)")
  expect tab.count(role(:dialog)) == 0 and tab.count(css(".part, .held")) == 0
  expect tab.texts(css(".standing strong")) == ["You 0 pts", "Old salt 0 pts"]
  expect tab.texts(css(".standing.player small")) == ["0 m/s · 1200 m to go"]
  expect idlers(tab) == ["ratchet", "belt", "paddle", "gear ×2"]
}
