import test_tabs { css, role, wait }
import ./helpers/keys { fit_by_keys, toss_by_keys }
import ./helpers/pointing { grab }
import ./helpers/sailing { embarked, finish_leg, open_game, set_sail, set_sail_by_keys }
import ./rules/setups { belt, paddle, ratchet }

with test_tabs

test "the rival builds nothing until the player has made a stroke" {
  tab = open_game()
  fit_by_keys(tab, [ratchet, belt])
  wait(20s)
  expect tab.count(css(".rival .part")) == 0
  fit_by_keys(tab, [paddle])
  wait(7s)
  expect tab.count(css(".rival .part")) == 1
}

test "the rival that was chosen makes its first move at its own pace" {
  (choice, pace) =
    each(("Dawdler (gentle)", 6s), ("Deckhand (steady)", 3.5s), ("Old salt (fierce)", 1.6s))
  tab = open_game()
  tab.click("Field guide")
  tab.click(choice)
  toss_by_keys(tab, :barnacles)
  wait(pace - 600ms)
  expect tab.count(css(".rival .part")) == 0
  wait(1200ms)
  expect tab.count(css(".rival .part")) == 1 and tab.count(css(".player .part")) == 0
}

test "opening the field guide puts a held part back, and none can be taken from under it" {
  set_time_limit(120s)
  tab = set_sail()
  grab(tab, paddle.position())
  tab.pointer_up()
  expect tab.count(css(".held")) == 1
  tab.press_in("Field guide", "enter")
  expect tab.count(role(:dialog)) == 1
  expect tab.count(css(".held")) == 0 and tab.count(css(".player .part")) == 3

  for _ in 0..10 {
    tab.press("tab")
    expect not tab.is_focused(css("[aria-label='Pick up barnacles']"))
  }

  // The mouse is still over the paddle.
  tab.pointer_down()
  expect tab.count(css(".held")) == 0 and tab.count(css(".player .part")) == 3
}

test "a tab that was hidden takes up the race where it left off" {
  tab = set_sail_by_keys()
  wait(2500ms)
  expect tab.texts(css(".forecast strong")) == ["Long swell for 34 s"]
  tab.hide()
  wait(10m)
  tab.show()
  wait(1s)
  expect tab.texts(css(".forecast strong")) == ["Long swell for 33 s"]
}

test "the old salt lands no scallop in leg 1, since it keeps its engine for the legs to come" {
  set_time_limit(120s)

  // In voyage 7, it's Sand Dollar and Plover Spit that wish for one.
  (number, scallop_wishes) = each((7, 2), (30, 2))
  tab = embarked(number, "Old salt")
  tab.click("To the raft")
  toss_by_keys(tab, :crab)
  finish_leg(tab)
  expect tab.count(css(".wished [data-taker=rival]")) > 0
  expect tab.count(css(".wished:has(.scallop)")) == scallop_wishes
  expect tab.count(css(".wished:has(.scallop) [data-taker]")) == 0
}
