// The second half of a double click or tap lands on whatever the first half has uncovered.
import test_tabs { css, wait }
import ./finishing { at_finish }
import ./picture/anatomy { perch_of }
import ./rules/point { Point }
import ./sailing { click_pixel, embarked, grab, meters_to_go, paddle }

with test_tabs

test "a double click on Sail on leaves the engine whole, and a later press still works" {
  set_time_limit(240s)
  tab = at_finish(:first_leg)
  wait(2s)
  on_shell = Point { x: 520.0, y: 566.0 }
  for _ in 0..2 { click_pixel(tab, on_shell) }
  expect tab.count(css("dialog, .held")) == 0 and tab.count(css(".player .part")) == 3
  wait(1s)
  grab(tab, paddle.position())
  expect tab.count(css(".held .scallop")) > 0
  tab.pointer_up()
  tab.press("escape")
  wait(4s)
  expect meters_to_go(tab) < 800
}

test "a double click on a rival in a race's results starts a new race with an empty hand" {
  set_time_limit(240s)
  tab = at_finish(:single_race)
  wait(2s)

  // No part of these buttons is nearer to a passenger than this.
  box = tab.bounding_box("Dawdler (gentle)")
  for _ in 0..2 {
    click_pixel(tab, Point { x: box.x + box.width / 2.0, y: box.y + 2.0 })
  }

  expect tab.count(css("dialog, .held")) == 0 and tab.texts(css(".player .weight")) == ["8"]
}

test "just after a click on To the raft, a press elsewhere picks up the crab" {
  tab = embarked(7, "Dawdler")
  tab.click("To the raft")
  wait(200ms)
  grab(tab, perch_of(:crab))
  expect tab.count(css(".held .crab")) > 0
}
