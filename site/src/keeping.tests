import test_tabs { BrowserTab, css, open_tab, wait }
import ./helpers/keys { fit_by_keys }
import ./helpers/looking { idlers, meters_to_go, totals }
import ./helpers/sailing {
  after_first_leg, embark, embarked, finish_leg, open_game, opened_with, sail_on,
}
import ./helpers/saves { after_one_leg, before_last_leg }
import ./rules/setups { taught_engine }

with test_tabs

fn rafts(tab: BrowserTab) -> (List<Text>, List<Text>, List<Int>) {
  counts = ["player", "rival"].flat_map(
    side => ["crab", "weed", "scallop", "barnacles"].map(it => tab.count(css(".{side} .part.{it}")))
  )
  (tab.texts(css(".weight")), idlers(tab), counts)
}

test "after a reload at a leg's results, or two, the voyage waits there with the same rafts" {
  set_time_limit(120s)
  tab = after_first_leg()
  before = (totals(tab), rafts(tab), tab.texts(css("dialog")))
  for answer in ["enter", "escape"] {
    tab.reload()
    tab.reload()
    tab.press(answer)
    wait(10s)
    expect (totals(tab), rafts(tab), tab.texts(css("dialog"))) == before
  }
}

test "a reload 40 s into leg 2, after a landing, goes back to 39 to 6 with every wish open" {
  set_time_limit(120s)
  tab = opened_with(after_one_leg)
  before = rafts(tab)
  sail_on(tab)
  wait(26s)
  tab.press_in("Pick up barnacles", "enter")
  tab.press_in("Put ashore on Gannet Stack", "enter")
  wait(14s)
  expect totals(tab)[0] == "You 44 pts" and tab.count(css("[data-taker]")) > 0

  tab.reload()
  expect tab.is_visible("It stands at 39 to 6 against the old salt, before leg 2 of 3.")
  tab.click("Resume the voyage")
  tab.press("escape")
  wait(10s)
  expect totals(tab) == ["You 39 pts", "Old salt 6 pts"] and rafts(tab) == before
  expect meters_to_go(tab) == 800 and tab.count(css("[data-taker], #controls circle")) == 0
}

test "a reload in leg 1 offers that leg afresh" {
  tab = embarked(8, "Deckhand")
  tab.click("To the raft")
  fit_by_keys(tab, taught_engine)
  wait(10s)
  tab.reload()
  tab.click("Resume the voyage")
  expect tab.is_visible("Voyage 8, against the deckhand")
  tab.click("To the raft")
  expect idlers(tab) == ["ratchet", "belt", "paddle", "gear ×2"] and meters_to_go(tab) == 800
}

test "after the last leg, there's nothing to resume" {
  set_time_limit(120s)
  tab = opened_with(before_last_leg())
  sail_on(tab)
  finish_leg(tab)
  expect tab.count(css("tbody tr")) == 3
  tab.reload()
  expect tab.count(css("dialog, .voyage")) == 0
}

test "a voyage is kept until giving it up is agreed to" {
  tab = opened_with(after_one_leg)
  for answer in ["Keep this voyage", "Start a new race"] {
    tab.click("Play a single race")
    tab.click(answer)
    tab.reload()
  }

  expect tab.count(css("dialog, .voyage")) == 0
}

test "a save that's cut short, or has a loop, can't be resumed, and a single race plays" {
  looped = after_one_leg.replace(`{"scallop":"b"}`, `{"barnacles":"b"}`)
  tab = opened_with(each(after_one_leg.first_bytes(200), "", looped[..]))
  expect tab.is_visible("Your voyage couldn't be resumed")
  tab.click("To the raft")
  fit_by_keys(tab, taught_engine)
  wait(5s)
  expect 1100 < meters_to_go(tab) < 1200 and tab.count(css(".voyage")) == 0
  tab.reload()
  expect tab.count(css("dialog")) == 0
}

test "without storage, a voyage says so and still plays" {
  set_time_limit(120s)
  tab = open_game()
  tab.set_storage_full(true)
  tab.click("Go on a voyage of three legs")
  embark(tab, "7", "Old salt")
  tab.click("To the raft")
  fit_by_keys(tab, taught_engine)
  finish_leg(tab)
  expect tab.count(css(".unsaved")) == 1 and tab.stored_keys(:local) == []
  tab.click("Sail on")
  wait(5s)
  expect tab.texts(css(".voyage")) == ["Voyage 7 leg 2 of 3"] and meters_to_go(tab) < 800
}

test "another tab asks before it replaces the saved voyage, and the first then leaves that alone" {
  set_time_limit(120s)
  other = open_tab("/")
  other.click("Go on a voyage of three legs")
  first = opened_with(after_one_leg)
  embark(other, "8", "Dawdler")
  expect other.is_visible("Give up the saved voyage?")
  other.click("Start a new voyage")

  sail_on(first)
  finish_leg(first)
  expect first.count(css(".unsaved")) == 1
  other.reload()
  expect other.is_visible("Voyage 8 is unfinished")
}

test "two tabs that sail the same leg count it once, and the slower can't undo the other's" {
  set_time_limit(240s)
  quick = opened_with(after_one_leg)
  slow = open_game()
  sail_on(quick)
  wait(60s)
  sail_on(slow)
  finish_leg(quick)
  standing = totals(quick)
  finish_leg(slow)
  expect slow.count(css(".unsaved")) == 1
  for choice in ["Another race or voyage", "Dawdler (gentle)", "Start a new race"] {
    slow.click(choice)
  }

  quick.reload()
  expect quick.texts(css(".voyage")) == ["Voyage 7 leg 3 of 3"] and totals(quick) == standing
}
