import test_tabs { css, wait }
import ./helpers/keys { toss_by_keys }
import ./helpers/sailing { embarked, open_game }

with test_tabs

test "the chart can be read in every window, and fits beside or under the scores" {
  set_time_limit(120s)
  tab = if each(false, true) { embarked(9999, "Deckhand") } else { open_game() }
  for width in [320, 481, 639, 640, 819, 820, 1400] {
    for height in [350, 640, 1200] {
      tab.resize(width, height)
      expect tab.bounding_box(css(".chart text")).height >= 16.0
      expect tab.bounding_boxes(css(".wished")).all(wish => wish.width >= 14.0)
      boxes = tab.bounding_boxes(css("header > *"))
      for at, box in boxes {
        expect box.x >= 0.0 and box.x + box.width <= F64(width)
        expect not boxes[..at].any(other => other.overlaps(box))
      }
    }
  }
}

test "weed and a turtle that the rival has taken each show on paper, in the rival's frame" {
  set_time_limit(120s)
  tab = embarked(30, "Old salt")
  tab.click("To the raft")
  toss_by_keys(tab, :crab)
  wait(80s)
  for (width, height) in [(1280, 800), (320, 350)] {
    tab.resize(width, height)
    for look in [".leaf", ".turtle"] {
      wish = ".wished:has([data-taker=rival]):has({look})"
      (frame, mount) =
        (tab.bounding_box(css("{wish} [data-taker]")), tab.bounding_box(css("{wish} .mount")))
      creature = tab.bounding_box(css("{wish} .mount + g"))
      expect creature.width >= 12.0 and creature.overlaps(mount)
      expect frame.y + frame.height >= mount.y + mount.height + 4.0
    }
  }
}
