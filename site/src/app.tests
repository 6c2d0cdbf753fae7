import test_tabs { css, open_tab, wait }

with test_tabs

test "on a bare raft the waves turn the rockers and no other stone" {
  tab = open_tab("/")
  rocker = css(".player [data-stone=bow] > g")
  neighbor = css(".player [data-stone=a] > g")
  before = (tab.attribute(rocker, "transform"), tab.attribute(neighbor, "transform"))
  wait(1s)
  expect tab.attribute(rocker, "transform") != before.0
  expect tab.attribute(neighbor, "transform") == before.1
  expect tab.count(css(".player .stone.rocking")) == 2
}
