// The second half of a double click or tap lands on whatever the first half has uncovered.
import test_tabs { BrowserTab, css, open_tab, wait }
import ./helpers/keys { fit_by_keys }
import ./helpers/looking { meters_to_go, middle_of, passengers }
import ./helpers/pointing { click_at, grab, tap_at }
import ./helpers/sailing { at_finish, embarked, opened_with }
import ./helpers/saves { before_last_leg }
import ./picture/anatomy { perch_of }
import ./rules/point { Point }
import ./rules/setups { paddle, ratchet }

with test_tabs

test "a double click on Sail on leaves the engine whole, and a later press still works" {
  set_time_limit(240s)
  tab = at_finish(:first_leg)
  wait(2s)
  on_shell = Point { x: 520.0, y: 566.0 }
  for _ in 0..2 { click_at(tab, :pixel(on_shell)) }
  expect tab.count(css("dialog, .held")) == 0 and tab.count(css(".player .part")) == 3
  wait(1s)
  grab(tab, paddle.position())
  expect tab.count(css(".held .scallop")) > 0
  tab.pointer_up()
  tab.press("escape")
  wait(4s)
  expect meters_to_go(tab) < 800
}

test "a double click on a rival in a race's results starts a new race with an empty hand" {
  set_time_limit(240s)
  tab = at_finish(:single_race)
  wait(2s)

  // No part of these buttons is nearer to a passenger than this.
  box = tab.bounding_box("Dawdler (gentle)")
  for _ in 0..2 {
    click_at(tab, :pixel(Point { x: box.x + box.width / 2.0, y: box.y + 2.0 }))
  }

  expect tab.count(css("dialog, .held")) == 0 and tab.texts(css(".player .weight")) == ["8"]
}

test "just after a click on To the raft, a press elsewhere picks up the crab" {
  tab = embarked(7, "Dawdler")
  tab.click("To the raft")
  wait(200ms)
  grab(tab, perch_of(:crab))
  expect tab.count(css(".held .crab")) > 0
}

// Each button that opens, closes or reshapes a dialog, and the ones that lead to it after a reload.
const routes: List<List<Text>> = [
  ["Resume the voyage"],
  ["Resume the voyage", "Sail on"],
  ["Resume the voyage", "Another race or voyage"],
  ["Resume the voyage", "Sail on", "Field guide"],
  ["Resume the voyage", "Sail on", "Field guide", "Back to the raft"],
  ["Resume the voyage", "Sail on", "Field guide", "Deckhand (steady)"],
  ["Play a single race"],
  ["Play a single race", "Keep this voyage"],
  ["Play a single race", "Start a new race"],
  ["Play a single race", "Start a new race", "Go on a voyage of three legs"],
  ["Play a single race", "Start a new race", "Field guide", "Dawdler (gentle)"],
  ["Play a single race", "Start a new race", "Field guide", "Start the voyage"],
  ["Play a single race", "Start a new race", "Field guide", "Start the voyage", "To the raft"],
]

fn state_of(tab: BrowserTab) -> List<Text> { tab.texts(css("dialog, .voyage")) + passengers(tab) }

test "a double click or tap on any of those buttons does just what a single one does" {
  set_time_limit(480s)
  (is_touch, width, height) = each((false, 1280, 800), (true, 390, 660))
  tab = opened_with(before_last_leg())
  tab.resize(width, height)
  for route in routes {
    for across in [0.2, 0.5] {
      tab.store(:local, "voyage", before_last_leg())
      tab.reload()
      for button in route[..route.size - 1] { tab.press_in(button, "enter") }
      button = route[route.size - 1]
      tab.focus(button)
      box = tab.bounding_box(button)
      at = Point { x: box.x + across * box.width, y: box.y + box.height / 2.0 }
      before = state_of(tab)
      if is_touch { tap_at(tab, :pixel(at)) } else { click_at(tab, :pixel(at)) }
      once = state_of(tab)
      expect once != before

      // A hand wobbles, and a finger more than a mouse.
      wait(490ms)
      if is_touch {
        tap_at(tab, :pixel(at + Point { x: 15.0 }))
      } else {
        click_at(tab, :pixel(at + Point { x: 4.0 }))
      }

      expect (route, state_of(tab)) == (route, once)
    }
  }
}

test "a passenger under a click that closed a dialog can be picked up after half a second" {
  set_time_limit(120s)
  tab = open_tab("/")
  fit_by_keys(tab, [ratchet])
  crab = middle_of(tab, "Pull out the crab between the bow rocker and medium stone 1")

  // The crab is outside this dialog, where a click closes it.
  tab.click("Go on a voyage of three legs")
  for (pause, held) in [(0ms, 0), (490ms, 0), (20ms, 1)] {
    wait(pause)
    click_at(tab, :pixel(crab))
    expect (tab.count(css("dialog")), tab.count(css(".held"))) == (0, held)
  }
}
