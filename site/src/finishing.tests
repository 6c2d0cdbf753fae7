// The results open by themselves, over whatever the player was about to press.
import test_tabs { BrowserTab, css, wait }
import ./helpers/looking { middle_of }
import ./helpers/pointing { click_at, point_to, tap_at, touch_at }
import ./helpers/sailing { Ending, at_finish }
import ./rules/point { Point }

with test_tabs

test "a click on stone i, Tab and Enter, and a press that's let go late don't sail on unseen" {
  set_time_limit(240s)
  tab = at_finish(:first_leg)
  wait(300ms)
  click_at(tab, :pixel(middle_of(tab, css(".player [data-stone=i] .pumice"))))
  expect tab.is_visible("Before leg 2 of 3")
  wait(200ms)
  tab.press("tab")
  tab.press("enter")
  expect tab.is_visible("Before leg 2 of 3")
  wait(300ms)
  point_to(tab, :pixel(middle_of(tab, css(".onward"))))
  tab.pointer_down()
  wait(700ms)
  tab.pointer_up()
  expect tab.is_visible("Before leg 2 of 3")
  wait(500ms)
  tab.click("Sail on")
  expect tab.count(css("dialog")) == 0 and tab.texts(css(".voyage")) == ["Voyage 7 leg 2 of 3"]
}

test "a verdict outlasts a press on a rival at 0.3 s, and one at 1.2 s starts a new race" {
  set_time_limit(240s)
  ending = each(Ending.last_leg, :single_race)
  tab = at_finish(ending)
  if ending == :single_race { tab.resize(390, 800) }
  (verdict, dawdler) = (tab.texts(css("dialog")), middle_of(tab, css(".rivals .primary")))
  for (pause, left) in [(300ms, verdict), (900ms, List<Text>())] {
    wait(pause)
    if ending == :single_race {
      tap_at(tab, :pixel(dawdler))
    } else {
      click_at(tab, :pixel(dawdler))
    }

    expect tab.texts(css("dialog")) == left
  }

  expect tab.texts(css(".standing.player small")) == ["0 m/s · 1200 m to go"]
}

const controls = "dialog :is(button, input, select, summary)"

fn is_untouched(tab: BrowserTab, screen: Str) -> Bool {
  tab.screen() == screen and tab.is_focused(css("h2"))
}

test "after any finish, nothing that's pressed in the first second acts, then or later" {
  set_time_limit(240s)
  (ending, held_on) =
    each((Ending.single_race, ".rivals .primary"), (:first_leg, "summary"), (:last_leg, "input"))
  tab = at_finish(ending)
  tab.resize(1280, 1000)
  screen = tab.screen()
  for pause in [0ms, 990ms] {
    wait(pause)
    for box in tab.bounding_boxes(css(controls)) {
      at = Point { x: box.x + box.width / 2.0, y: box.y + box.height / 2.0 }
      click_at(tab, :pixel(at))
      tap_at(tab, :pixel(at))
      for key in ["tab", "space", "tab", "enter", "7", "shift+tab", "down"] { tab.press(key) }
      expect is_untouched(tab, screen)
    }

    expect tab.count(css("{controls}:not(:disabled, :disabled *)")) == 0
  }

  touch_at(tab, :pixel(middle_of(tab, css(held_on))))
  tab.key_down("tab")
  tab.key_down("enter")
  wait(20ms)
  expect tab.count(css("dialog :disabled")) == 0
  ready = tab.screen()
  tab.finger_up()
  for key in ["tab", "enter"] {
    tab.key_repeat(key)
    tab.key_up(key)
  }

  expect is_untouched(tab, ready)
  tab.press("tab")
  tab.press("enter")
  expect tab.screen() != ready
}

test "Escape closes the results at once, and they're ready at once when they're opened again" {
  set_time_limit(120s)
  (ending, button) = each((Ending.single_race, "Old salt (fierce)"), (:first_leg, "Sail on"))
  tab = at_finish(ending)
  tab.press("escape")
  tab.click("Results")
  tab.click(button)
  expect tab.count(css("dialog")) == 0
}
