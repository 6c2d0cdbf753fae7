// Fishing a passenger back out of the eddy, played through the page.
import test_tabs { BrowserTab, becomes_true, css, open_blank_tab, open_tab, wait }
import ./helpers/keys { fit_by_keys, toss_by_keys }
import ./helpers/looking { idlers, position_of, totals, turning }
import ./helpers/pointing { drop_at, grab }
import ./helpers/sailing { embarked, open_game, set_sail, set_sail_by_keys }
import ./rules/point { Point }
import ./rules/setups { belt, ratchet, taught_engine }
import ./rules/stones { Stone }

with test_tabs

const everyone: List<Text> = ["ratchet", "belt", "paddle", "gear ×2"]

fn weight(tab: BrowserTab) -> Text { tab.texts(css(".player .weight"))[0] }
fn offered(tab: BrowserTab) -> List<Text> { tab.texts(css(".fish")) }

fn drag_overboard(tab: BrowserTab, aboard: Point) {
  grab(tab, aboard)
  drop_at(tab, :picture(position_of(tab, ".eddy")))
}

test "a click, a tap or the keyboard fishes the crab out, and the clock runs on" {
  set_time_limit(120s)
  tab = open_game()
  expect offered(tab) == []
  toss_by_keys(tab, :crab)
  wait(2s)
  expect weight(tab) == "5" and offered(tab) == ["Fish out the crab"]
  match each("click", "tap", "f", "enter", "space") {
    "click" => tab.click("Fish out the crab")
    "tap" => tab.tap("Fish out the crab")
    "f" => tab.press("f")
    key => {
      // Three idlers come first.
      for _ in 0..4 { tab.press("tab") }
      tab.press(key)
      tab.press("tab")
      expect tab.is_focused("Pick up a crab")
    }
  }

  expect weight(tab) == "8" and idlers(tab) == everyone and offered(tab) == []
  wait(2500ms)
  expect tab.texts(css(".forecast strong")) == ["Long swell for 32 s"]
}

test "the crab circles in the eddy while the clock runs, until it's fished out" {
  tab = open_game()
  toss_by_keys(tab, :crab)
  var quarters = Set<(Bool, Bool)>()
  for _ in 0..10 {
    wait(250ms)
    at = position_of(tab, ".eddy .castoff:has(.crab)")
    expect at.distance_to(Point {}) < 42.0
    quarters.add((at.x < 0.0, at.y < 0.0))
  }

  expect quarters.size == 4
  tab.click("Field guide")
  paused = position_of(tab, ".castoff")
  wait(1s)
  expect position_of(tab, ".castoff") == paused
  tab.click("Back to the raft")
  tab.click("Fish out the crab")
  expect tab.count(css(".eddy, .castoff")) == 0
}

test "weed that's dragged from its place to the eddy goes straight back to work" {
  set_time_limit(120s)
  tab = set_sail()
  wait(1s)
  drag_overboard(tab, belt.position() + Point { x: -28.0 })
  expect weight(tab) == "7" and turning(tab) == [:bow, :a, :stern]
  wait(1600ms)
  tab.click("Fish out the weed")
  expect tab.is_visible("Pull out the weed between medium stone 1 and small stone 3")
  expect weight(tab) == "8" and turning(tab) == [:bow, :a, :c, :stern]
  expect not tab.has_text(css(".advice"), "came back idle")
}

test "the scallop waits for five seconds of the race's clock, which the field guide stops" {
  set_time_limit(120s)
  tab = open_tab("/")
  toss_by_keys(tab, :scallop)
  wait(2s)
  if each(false, true) {
    tab.click("Field guide")
    wait(1m)
    tab.click("Back to the raft")
  }

  wait(2900ms)
  if each("4.9 s", "5.1 s") == "4.9 s" {
    expect tab.is_visible(css(".castoff .scallop"))
    tab.click("Fish out the scallop")
    expect weight(tab) == "8"
  } else {
    wait(200ms)
    expect weight(tab) == "6" and offered(tab) == [] and tab.count(css(".eddy, .castoff")) == 0
  }
}

test "only the latest throw is offered, and a double click brings back one crab" {
  set_time_limit(120s)
  tab = open_game()
  if each("idle", "at work") == "idle" {
    toss_by_keys(tab, :barnacles)
  } else {
    fit_by_keys(tab, [:barnacles(:a)])
    drag_overboard(tab, Stone.a.center() + Point { y: 36.0 })
  }

  wait(1s)
  toss_by_keys(tab, :crab)
  expect offered(tab) == ["Fish out the crab"]
  tab.double_click("Fish out the crab")
  expect weight(tab) == "7" and idlers(tab) == ["ratchet", "belt", "paddle", "gear"]
  expect offered(tab) == [] and tab.count(css("dialog, .held, .player .part")) == 0
}

test "barnacles whose place is taken come back idle, even if the others are in the hand" {
  set_time_limit(120s)
  tab = open_game()
  fit_by_keys(tab, [:barnacles(:a)])
  drag_overboard(tab, Stone.a.center() + Point { y: 36.0 })
  fit_by_keys(tab, [:barnacles(:a)])
  if each(false, true) {
    tab.press_in("Pull out the barnacles on medium stone 1", "enter")
  }

  wait(3s)
  tab.click("Fish out the barnacles")
  expect weight(tab) == "8" and idlers(tab) == ["ratchet", "belt", "paddle", "gear"]
  expect tab.texts(css(".advice"))
    == ["The barnacles came back idle, because the old place is taken now."]
}

test "a crab whose place would jam comes back idle" {
  set_time_limit(120s)
  tab = open_tab("/")
  fit_by_keys(tab, [ratchet])
  drag_overboard(tab, ratchet.position())
  fit_by_keys(tab, [:barnacles(:bow), :barnacles(:a)])
  tab.click("Fish out the crab")
  expect weight(tab) == "8" and idlers(tab) == ["ratchet", "belt", "paddle"]
  expect tab.texts(css(".advice"))
    == ["The crab came back idle, because the old place would jam now."]
}

test "a scallop in the hand goes back to work when barnacles are fished out" {
  tab = set_sail_by_keys()
  wait(1s)
  toss_by_keys(tab, :barnacles)
  tab.press_in("Pull out the scallop on small stone 3", "enter")
  wait(2s)
  if each("enter", "f") == "f" {
    tab.press("f")
  } else {
    tab.press_in("Fish out the barnacles", "enter")
  }

  expect tab.is_visible("Pull out the scallop on small stone 3") and tab.count(css(".held")) == 0
  expect weight(tab) == "8" and idlers(tab) == ["gear ×2"]
}

test "in a voyage, F fishes, but not with Ctrl or Shift, under the field guide or from an empty eddy" {
  tab = embarked(1, "Dawdler")
  tab.click("To the raft")
  tab.press_in("Pick up a crab", "enter")
  tab.press("f")
  tab.press_in("Throw overboard", "enter")
  tab.press("ctrl+f")
  tab.press("shift+f")
  tab.click("Field guide")
  expect tab.has_text(css("dialog"), "The “Fish out” button, or the F key")
  tab.press("f")
  tab.click("Back to the raft")
  expect weight(tab) == "5" and offered(tab) == ["Fish out the crab"]
  tab.press("f")
  expect weight(tab) == "8" and totals(tab) == ["You 0 pts", "Dawdler 0 pts"]
}

test "barnacles that land on Tern Rock earn 2, and aren't offered" {
  set_time_limit(120s)
  tab = set_sail_by_keys()
  expect becomes_true(60s, () => tab.count(css(".wishes.beside")) == 1)
  tab.press_in("Pick up barnacles", "enter")
  tab.press_in("Put ashore on Tern Rock", "enter")
  expect totals(tab) == ["You 2 pts", "Dawdler 0 pts"] and offered(tab) == []
}

test "in every window, the button covers nothing, and nothing moves as it comes and goes" {
  set_time_limit(240s)
  tab = open_blank_tab()
  if each("mouse", "touch") == "touch" { tab.add_touch_screen() }
  tab.visit("/")
  fit_by_keys(tab, taught_engine)
  wait(100ms)

  // The player's hull rises by the weight that it sheds, so its water stands in for it meanwhile.
  fixed = css("header, footer, footer > :not(.fish), .rival .vessel, .player .foam")
  for (width, height) in [
    (320, 350), (320, 640), (384, 640), (560, 350), (561, 350), (701, 640), (801, 350), (1280, 800),
  ] {
    tab.resize(width, height)
    (before, hull) = (tab.bounding_boxes(fixed), tab.bounding_box(css(".player .vessel")))
    toss_by_keys(tab, :barnacles)
    expect tab.bounding_boxes(fixed) == before

    // scene.tests has the footer clear of the heaviest raft, the eddy and the wishes.
    (button, footer) = (tab.bounding_box(css(".fish")), tab.bounding_box(css("footer")))
    expect button.y >= footer.y and button.height >= 24.0
    expect not tab.overflows_horizontally(css("footer, .fish, .forecast"))
    others = tab.bounding_boxes(css("header, footer > :not(.fish), .vessel"))
    expect not others.any(other => other.overlaps(button))

    tab.click("Fish out the barnacles")
    expect tab.bounding_boxes(fixed) == before and tab.bounding_box(css(".player .vessel")) == hull
  }
}
