import test_tabs { css, open_tab, wait }

with test_tabs

test "on a bare raft the waves turn the rockers and no other stone" {
  tab = open_tab("/")
  rocker = css(".player [data-stone=bow] > g")
  neighbor = css(".player [data-stone=a] > g")
  before = (tab.attribute(rocker, "transform"), tab.attribute(neighbor, "transform"))
  wait(1s)
  expect tab.attribute(rocker, "transform") != before.0
  expect tab.attribute(neighbor, "transform") == before.1
  expect tab.count(css(".player .stone.rocking")) == 2
}

test "both rafts start with the same passengers, and show their weight" {
  tab = open_tab("/")
  side = each("player", "rival")
  expect tab.texts(css(".{side} .idlers")) == ["ratchet", "belt", "paddle", "gear ×2"]
  expect tab.texts(css(".{side} .weight")) == ["8"]
}

test "on a small phone, the title and the subtitle lie over neither raft" {
  tab = open_tab("/")
  tab.resize(320, 454)
  expect tab.is_visible("The Passengers Are the Engine")
  for words in tab.bounding_boxes(css(".title > *")) {
    expect not tab.bounding_boxes(css(".vessel")).any(raft => raft.overlaps(words))
  }
}
