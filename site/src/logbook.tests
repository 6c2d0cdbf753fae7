import test_tabs { css, wait }
import ./helpers/keys { toss_by_keys }
import ./helpers/looking { idlers, meters_to_go, text_of, totals }
import ./helpers/sailing { after_first_leg, embark, embarked, finish_leg, opened_with }
import ./helpers/saves { before_last_leg }
import ./rules/voyage { seesaw }

with test_tabs

test "the rafts sail on as they finished, at once, and nothing can be rebuilt before that" {
  set_time_limit(120s)
  tab = after_first_leg()
  [ours, theirs] = tab.texts(css("tfoot td")) else panic("there are two totals")
  expect ours == "8" and tab.texts(css("tbody td"))[1..] == ["Old salt", "8", theirs]
  expect tab.texts(css(".harbors b")) == ["Gannet Stack", "Seal Skerry", "Kettle Top"]
  expect tab.texts(css(".spells li"))[0] == "chop 46 s"

  tab.press("escape")
  wait(20s)
  expect tab.count(css("#controls circle, .held")) == 0
  expect tab.texts(css(".advice"))
    == ["The leg is over, and nothing can be rebuilt. Open the results to go on."]
  tab.click("Results")
  tab.click("Sail on")
  expect tab.texts(css(".standing small")) == ["0 m/s · 800 m to go", "0 m/s · 800 m to go"]
  expect totals(tab) == ["You 8 pts", "Old salt {theirs} pts"]
  expect tab.texts(css(".voyage")) == ["Voyage 7 leg 2 of 3"]
  expect tab.count(css(".player .part")) == 3 and tab.count(css(".player .stone.ahead")) == 2
  wait(7500ms)
  expect tab.texts(css(".forecast strong")) == ["Short chop for 39 s"] and meters_to_go(tab) < 800
  expect idlers(tab) == ["gear", "cargo"] and tab.texts(css(".player .weight")) == ["12"]
  wait(1s)
  expect tab.texts(css(".player .weight")) == ["13"]
}

test "between legs, a new race or voyage asks before it drops this one" {
  set_time_limit(120s)
  tab = after_first_leg()
  before = totals(tab)
  tab.click("Another race or voyage")
  tab.click("Dawdler (gentle)")
  expect tab.is_visible("Give up this voyage?")
  tab.press("enter")
  embark(tab, "8", "Dawdler")
  tab.click("Keep this voyage")
  expect tab.is_visible("Before leg 2 of 3") and totals(tab) == before

  embark(tab, "8", "Dawdler")
  tab.click("Start a new voyage")
  expect tab.is_visible("Voyage 8, against the dawdler")
    and tab.is_focused(css("h2", text: "Before leg 1 of 3"))
  expect totals(tab) == ["You 0 pts", "Dawdler 0 pts"]
}

test "the results give each leg's time and points, and the totals" {
  rows = ["1|2:01|You|39|6", "2|1:35|Dawdler|9|47", "3|1:59|Dead heat|45|40"]
  for at, total in ["39|6", "48|53", "93|93"] {
    expect text_of(Scorecards.html(seesaw[..at + 1], :dawdler).into_text())
      == "Leg|Time|First home|You|Dawdler|{rows[..at + 1].join("|")}|Total|{total}"
  }
}

test "a player who never makes a stroke sees all three legs end, and each is counted once" {
  set_time_limit(240s)
  tab = embarked(7, "Old salt")
  tab.click("To the raft")
  toss_by_keys(tab, :crab)
  for leg in 1..=3 {
    finish_leg(tab)
    expect tab.count(css("tbody tr")) == leg
    if leg < 3 { tab.click("Sail on") }
  }

  total = tab.texts(css("tbody .rival")).filter_map(text => text.to_int()).sum()
  expect total > 75 and totals(tab) == ["You 0 pts", "Old salt {total} pts"]
  expect tab.texts(css("tfoot td")) == ["0", "{total}"]
  expect tab.is_visible("The old salt wins") and tab.count(css(".onward")) == 0

  tab.click("Dawdler (gentle)")
  expect tab.count(css("dialog, .voyage")) == 0 and meters_to_go(tab) == 1200
}

test "on a small phone, taps resume a voyage and sail on, and the results fit the window" {
  set_time_limit(120s)
  tab = opened_with(before_last_leg())
  tab.resize(320, 350)
  tab.tap("Resume the voyage")
  expect not tab.overflows_horizontally(css("dialog"))
  tab.tap("Sail on")
  wait(3s)
  expect meters_to_go(tab) < 800
}
