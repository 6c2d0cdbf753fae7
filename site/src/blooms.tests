import test_tabs { css, wait }
import ./sailing { grab, paddle, set_sail }

test "color bleeds from a paddle only while it's stroking" with test_tabs {
  set_time_limit(120s)
  tab = set_sail()
  wait(5s)
  expect tab.count(css(".player .bloom")) > 0 and tab.count(css(".rival .bloom")) == 0
  grab(tab, paddle.position())
  wait(4s)
  expect tab.count(css(".player .bloom")) == 0
}
