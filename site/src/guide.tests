import test_tabs { css, wait }
import ./helpers/looking { angles, meters_to_go }
import ./helpers/sailing { set_sail_by_keys }

with test_tabs

const question = "Give up this race?"

test "choosing a rival in mid-race asks first, and the race waits and is kept by default" {
  set_time_limit(120s)
  tab = set_sail_by_keys()
  wait(60500ms)
  tab.click("Field guide")
  paused = (angles(tab), meters_to_go(tab))
  tab.click("Dawdler (gentle)")
  wait(20s)
  expect tab.is_visible(question)

  match each("click", "enter", "escape") {
    "click" => tab.click("Keep this race")
    key => tab.press(key)
  }

  wait(20s)
  expect not tab.is_visible(question) and (angles(tab), meters_to_go(tab)) == paused
  tab.click("Back to the raft")
  expect tab.texts(css(".forecast strong")) == ["Short chop for 12 s"]
  wait(2s)
  expect tab.texts(css(".forecast strong")) == ["Short chop for 10 s"]
  expect tab.count(css(".player .part")) == 3
}

test "agreeing starts a new race, which can be changed without a question until the first stroke" {
  tab = set_sail_by_keys()
  wait(5s)
  tab.click("Field guide")
  tab.click("Old salt (fierce)")
  expect tab.is_visible(question) and tab.texts(css(".standing.rival strong")) == ["Dawdler 0 pts"]
  tab.click("Start a new race")
  wait(5s)
  expect tab.count(css("dialog, .part")) == 0 and meters_to_go(tab) == 1200
  expect tab.texts(css(".standing.rival strong")) == ["Old salt 0 pts"]

  tab.click("Field guide")
  tab.click("Deckhand (steady)")
  expect tab.count(css("dialog")) == 0
  expect tab.texts(css(".standing.rival strong")) == ["Deckhand 0 pts"]
}
