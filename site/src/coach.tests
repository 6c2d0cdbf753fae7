import test_tabs { becomes_true, css, open_tab, role, wait }
import ./helpers/keys { fit_by_keys, pull_by_keys }
import ./helpers/looking { angles }
import ./helpers/pointing { build }
import ./helpers/sailing { set_sail, set_sail_by_keys }
import ./rules/setups { belt, paddle, ratchet }

with test_tabs

test "following the three lessons starts the race" {
  set_time_limit(120s)
  tab = open_tab("/")
  for (words, part) in [("the crab", ratchet), ("the weed", belt), ("the scallop", paddle)] {
    wait(1s)
    expect tab.has_text(css(".advice"), words) and tab.count(css(".lesson")) == 1
    expect tab.texts(css(".forecast strong")) == ["Long swell for 36 s"]
    build(tab, [part])
  }

  wait(2500ms)
  expect tab.count(css(".lesson")) == 0
  expect tab.texts(css(".forecast")) == ["Long swell for 34 s Paddle on small stones"]
}

test "the lessons give way to the player's own idea, and come back when that's undone" {
  tab = open_tab("/")
  first_lesson = tab.texts(css(".advice"))
  expect first_lesson[0].contains("Drag the crab") and tab.count(css(".lesson")) == 1
  fit_by_keys(tab, [:barnacles(:a)])
  expect tab.count(css(".lesson")) == 0
  expect tab.texts(css(".advice")) == ["Nothing is paddling. You need a scallop on a gold stone."]
  pull_by_keys(tab, :barnacles(:a))
  expect tab.texts(css(".advice")) == first_lesson and tab.count(css(".lesson")) == 1
}

test "the advice praises a working engine, and then points out the island that comes into reach" {
  set_time_limit(120s)
  tab = set_sail_by_keys()
  wait(2s)
  expect tab.texts(css(".advice")) == ["She's pulling well. Keep an eye on the weather."]
  expect becomes_true(60s, () => tab.count(css(".wishes.beside")) == 1)
  expect tab.texts(css(".advice"))
    == ["Tern Rock is in reach! Drag a creature that it wishes for ashore."]
}

test "when the chop comes, the paddle that suited the swell is marked as too stiff" {
  set_time_limit(120s)
  tab = set_sail()
  wait(30s)
  expect tab.count(css(".complaint")) == 0
  wait(7700ms)
  expect tab.texts(css(".forecast")) == ["Short chop for 35 s Paddle on big stones"]
  expect tab.texts(css(".complaint")) == ["too stiff"]
}

test "the field guide pauses the race until it's closed" {
  set_time_limit(120s)
  tab = set_sail()
  wait(2s)
  tab.click("Field guide")
  paused = angles(tab)
  wait(20s)
  expect angles(tab) == paused and tab.count(css(".rival .part")) == 0
  tab.press("escape")
  wait(6s)
  expect tab.count(role(:dialog)) == 0
  expect angles(tab) != paused and tab.count(css(".rival .part")) == 1
}
