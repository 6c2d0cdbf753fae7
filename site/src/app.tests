import test_tabs { css, open_tab, wait }
import ./helpers/sailing { open_game }

with test_tabs

test "on a bare raft the waves turn the rockers and no other stone" {
  tab = open_tab("/")
  rocker = css(".player [data-stone=bow] > g")
  neighbor = css(".player [data-stone=a] > g")
  before = (tab.attribute(rocker, "transform"), tab.attribute(neighbor, "transform"))
  wait(1s)
  expect tab.attribute(rocker, "transform") != before.0
  expect tab.attribute(neighbor, "transform") == before.1
  expect tab.count(css(".player .stone.rocking")) == 2
}

test "both rafts start with the same passengers, and show their weight" {
  tab = open_tab("/")
  side = each("player", "rival")
  expect tab.texts(css(".player .idlers")) == ["ratchet", "belt", "paddle", "gear ×2"]
  for look in [".crab", ".leaf", ".scallop", ".barnacle", ".turtle"] {
    expect tab.count(css(".rival .idlers {look}")) == tab.count(css(".player .idlers {look}"))
  }

  expect tab.texts(css(".{side} .weight")) == ["8"]
}

test "on a small phone, the title and the subtitle lie over neither raft" {
  tab = open_tab("/")
  tab.resize(320, 454)
  expect tab.is_visible("The Passengers Are the Engine")
  for words in tab.bounding_boxes(css(".title > *")) {
    expect not tab.bounding_boxes(css(".vessel")).any(raft => raft.overlaps(words))
  }
}

test "in every window, the title and subtitle are between the header and the rafts as they bob" {
  set_time_limit(240s)
  tab = open_game()

  // The rival's pennant is at its highest once in each wave, which takes five seconds.
  var tops = List<F64>()
  for _ in 0..20 {
    tops.push(tab.bounding_box(css(".rival .vessel")).y)
    wait(250ms)
  }

  wait(250ms * (tops.find_where(top => tops.all(other => top <= other)) else panic("one is least")))
  tab.click("Field guide")

  var crowded = List<(Int, Int)>()
  for width in [320, 375, 430, 500, 561, 701, 1400] {
    for height in [350, 400, 454, 540, 640, 760, 1000, 1800] {
      tab.resize(width, height)
      (header, rafts) = (tab.bounding_boxes(css("header > *")), tab.bounding_boxes(css(".vessel")))
      lines = tab.bounding_boxes(css(".title > *"))
      is_clear = (lines + tab.bounding_boxes(css(".offer"))).all(words => {
        header.all(above => above.y + above.height <= words.y)
          and rafts.all(raft => words.y + words.height <= raft.y)
      })

      if not is_clear { crowded.push((width, height)) }

      // The subtitle may only go from a small window.
      expect lines.size == 2 or lines.size == 1 and min(width, height) < 701
    }
  }

  expect crowded == []
}

test "the rival's only label is its weight, which can be read in any window" {
  tab = open_tab("/")
  for (width, height) in [(320, 350), (390, 800), (1280, 800)] {
    tab.resize(width, height)
    expect tab.texts(css("#scene .rival text")) == ["8"]
    expect tab.bounding_box(css(".rival .weight")).height >= 12.0
  }
}
