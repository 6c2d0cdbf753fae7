import test_tabs { BrowserTab, becomes_true, css, open_tab }
import ./helpers/keys { fit_by_keys }
import ./helpers/looking { totals }
import ./helpers/sailing { open_game, set_sail_by_keys }
import ./rules/stones { Pair }

with test_tabs

test "Tab and Enter pick up the crab and offer a moving place for it first" {
  tab = open_tab("/")
  for key in ["tab", "enter", "tab"] { tab.press(key) }
  expect tab.is_focused("Put between the bow rocker and medium stone 1 (moving)")
  tab.press("enter")
  expect tab.count(css(".player .stone.ahead")) == 1
}

test "the keyboard can build an engine, throw a passenger overboard and land another" {
  set_time_limit(120s)
  tab = open_game()
  choices = [
    "Pick up a crab",
    "Put between medium stone 13 and the stern rocker (moving)",
    "Pick up weed",
    "Put between medium stone 13 and small stone 12 (moving)",
    "Pick up a scallop",
    "Put on small stone 12 (moving)",
    "Pick up barnacles",
    "Throw overboard",
  ]
  for choice in choices { tab.press_in(choice, "enter") }
  expect tab.texts(css(".player .weight")) == ["7"]

  expect becomes_true(60s, () => tab.count(css(".wishes.beside")) == 1)
  tab.press_in("Pull out the weed between medium stone 13 and small stone 12", "space")
  tab.press_in("Put ashore on Tern Rock", "enter")
  expect tab.texts(css(".standing.player strong")) == ["You 3 pts"]
  expect tab.texts(css(".complaint")) == ["stopped"]
}

test "a held Enter that picked up the crab doesn't put it down, and the next press does" {
  tab = open_tab("/")
  tab.focus("Pick up a crab")
  tab.key_down("enter")
  tab.press("tab")
  expect tab.is_focused("Put between the bow rocker and medium stone 1 (moving)")
  for _ in 0..3 { tab.key_repeat("enter") }
  tab.key_up("enter")
  expect tab.count(css(".held .crab")) > 0 and tab.count(css(".player .part")) == 0
  tab.press("enter")
  expect tab.is_visible("Pull out the crab between the bow rocker and medium stone 1")
  expect tab.count(css(".held")) == 0
}

test "Enter after the island has gone out of reach leaves the barnacles in the hand, unremarked" {
  set_time_limit(120s)
  tab = set_sail_by_keys()
  expect becomes_true(60s, () => tab.count(css(".wishes.beside")) == 1)
  tab.press_in("Pick up barnacles", "enter")
  tab.press("tab")
  expect tab.is_focused("Put ashore on Tern Rock")
  expect becomes_true(120s, () => tab.count(css(".wishes.beside")) == 0)
  tab.press("enter")
  expect tab.count(css(".held .barnacle")) > 0 and totals(tab)[0] == "You 0 pts"
  expect tab.texts(css(".advice"))
    == ["Barnacles ring a stone as a gear. Two gears that touch turn opposite ways."]
}

test "the focus tells a paddle from the ring on the same stone" {
  tab = open_tab("/")
  fit_by_keys(tab, [:scallop(:c), :barnacles(:c)])
  tab.focus("Pull out the scallop on small stone 3")
  expect tab.is_visible(css(".portrait .scallop"))
    and not tab.is_visible(css(".portrait .barnacle"))
  tab.press("tab")
  expect tab.is_visible(css(".portrait .barnacle"))
    and not tab.is_visible(css(".portrait .scallop"))
}

fn stones_matching(tab: BrowserTab, selector: Str) -> List<Stone> {
  Stone.all.filter(it => tab.count(css("{selector}[transform='{moved_to(it.center())}']")) == 1)
}

test "any part that has the focus shows who Enter would take, and just which stones would stop" {
  tab = open_tab("/")
  parts: List<Part> = [
    :crab(Pair(:bow, :a)), :weed(Pair(:a, :c)), :barnacles(:c), :barnacles(:e), :scallop(:e),
  ]
  fit_by_keys(tab, parts)
  moving = stones_matching(tab, ".player .stone:not(.still)")
  for part in parts {
    tab.focus("Pull out the {part.species().name} {whereabouts(part)}")
    expect tab.count(css(".portrait")) == 1
    ringed = stones_matching(tab, ".dependent")
    looks = [".crab", ".leaf", ".scallop", ".barnacle"]
    pictured = looks.filter(look => tab.is_visible(css(".portrait {look}")))

    tab.press("enter")
    expect pictured == looks.filter(look => tab.is_visible(css(".held {look}")))
    expect ringed == stones_matching(tab, ".player .stone.still").filter(it => moving.has(it))
    tab.press("escape")
    expect tab.count(css(".portrait, .dependent")) == 0
  }

  tab.press("tab")
  expect tab.count(css(".portrait")) == 1
  tab.focus("Field guide")
  expect tab.count(css(".portrait, .dependent")) == 0
}

test "a place that would jam says so and marks its loop, for as long as it has the focus" {
  tab = open_tab("/")
  fit_by_keys(tab, [:barnacles(:a), :barnacles(:b), :scallop(:b)])
  tab.press_in("Pick up a crab", "enter")
  tab.focus("Put between medium stone 1 and large stone 2 (would jam)")
  expect tab.texts(css(".opening text")) == ["would jam"]
  expect tab.count(css(".culprit")) == 2 and tab.count(css(".culprit.barnacles")) == 2

  key = each("tab", "enter", "escape")
  tab.press(key)
  if key != "tab" { tab.press_in("Pick up a crab", "enter") }
  expect tab.count(css(".culprit, .opening text, .player .part.crab")) == 0
}
