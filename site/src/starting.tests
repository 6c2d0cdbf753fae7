import test_tabs { css, open_tab, role, wait }
import ./helpers/keys { fit_by_keys, toss_by_keys }
import ./helpers/looking { idlers, meters_to_go, totals }
import ./helpers/sailing { embark, embarked, open_game }
import ./rules/setups { taught_engine }

with test_tabs

test parse_number {
  "1"                    => some(1)
  " 9999 "               => some(9999)
  "-7"                   => none
  "7.5"                  => none
  "99999999999999999999" => none
}

test "voyage 7 shows the same first leg against any rival, and then waits for a stroke" {
  rival = each("Dawdler", "Old salt")
  tab = embarked(7, rival)
  expect tab.texts(css(".harbors li")) == [
    "Twin Palms at 180 m +8 +12 +8",
    "Sand Dollar at 370 m +10 +8 +5",
    "Plover Spit at 640 m +6 +8 +2",
  ]
  expect tab.name_of(css(".harbors li:first-child .wanted:last-child svg")) == "crab"
  expect tab.texts(css(".spells li")) == ["swell 54 s", "chop 16 s", "swell 55 s", "chop 15 s"]
  tab.click("To the raft")
  wait(10s)
  expect tab.texts(css(".voyage")) == ["Voyage 7 leg 1 of 3"]
  expect totals(tab) == ["You 0 pts", "{rival} 0 pts"] and meters_to_go(tab) == 800
  expect tab.texts(css(".forecast strong")) == ["Long swell for 54 s"]
  expect idlers(tab) == ["ratchet", "belt", "paddle", "gear ×2"] and tab.count(css(".lesson")) == 1
}

test "the keyboard alone starts a voyage, whose number is drawn if none is typed" {
  tab = open_tab("/")
  tab.press_in("Go on a voyage of three legs", "enter")
  for key in ["tab", "tab", "enter", "tab", "enter"] { tab.press(key) }
  expect tab.count(css("dialog")) == 0
  expect parse_number(tab.texts(css(".voyage span"))[0].replace("Voyage", "")) is not none
}

test "a number that isn't from 1 to 9999 is refused with a reason, and drops nothing" {
  tab = embarked(7, "Dawdler")
  tab.click("To the raft")
  fit_by_keys(tab, taught_engine)
  wait(2s)
  tab.click("Field guide")
  embark(tab, each("0", "10000", "abc"), "Old salt")
  expect tab.texts(role(:alert)) == ["A voyage's number is a whole number from 1 to 9999."]
  tab.click("Back to the raft")
  expect tab.texts(css(".voyage span")) == ["Voyage 7"] and totals(tab)[1] == "Dawdler 0 pts"
  expect tab.count(css(".player .part")) == 3
}

test "a voyage asks before it drops a race that's under way, but not from a race's results" {
  set_time_limit(120s)
  tab = open_game()
  toss_by_keys(tab, :crab)
  wait(1s)
  tab.click("Field guide")
  embark(tab, "8", "Deckhand")
  tab.click("Keep this race")
  tab.click("Back to the raft")
  wait(300s)
  expect tab.is_visible("The dawdler wins")
  embark(tab, "8", "Deckhand")
  expect tab.is_visible("Voyage 8, against the deckhand")
}
