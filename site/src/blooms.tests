import test_tabs { css, wait }
import ./helpers/looking { numbers_in, position_of }
import ./helpers/pointing { grab }
import ./helpers/sailing { set_sail }
import ./rules/setups { paddle }

test "color bleeds from a paddle only while it's stroking" with test_tabs {
  set_time_limit(120s)
  tab = set_sail()
  wait(5s)
  expect tab.count(css(".player .bloom")) > 0 and tab.count(css(".rival .bloom")) == 0
  grab(tab, paddle.position())
  wait(4s)
  expect tab.count(css(".player .bloom")) == 0
}

test "a bloom stays where it was made in the water, as the flecks do" with test_tabs {
  set_time_limit(120s)
  tab = set_sail()
  oldest = ".player > :not(.bloom) + .bloom"
  wait(500ms)
  (bloom, flecks) = (position_of(tab, oldest).x, numbers_in(tab, ".flecks", "transform")[0])
  wait(2s)
  slid = numbers_in(tab, ".flecks", "transform")[0] - flecks
  expect slid > 10.0 and (position_of(tab, oldest).x - bloom).is_near(slid, 0.2)
}
