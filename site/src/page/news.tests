// When the news is shown, and where it lies. words.tests has what it says.
import test_tabs { BoundingBox, BrowserTab, css, wait }

import ./viewer { card_name, open_card, open_phone, open_with_news, open_world, pass }

with test_tabs

test "eggs that suffocate during a flood get a warning and a marked tag, even in a hurry" {
  set_time_limit(4m)
  tab = open_world()
  open_card(tab, "Silas")
  tab.press("h")
  pass(tab, 18750ms)
  tab.set_frame_rate(20)
  for _ in 0..12 {
    tab.press("u")
    wait(750ms)
  }

  // That's 111 seconds of the world's time, and he's on his way down.
  expect tab.count(css(".tag.in-danger")) == 0 and tab.count(css(".toast")) == 0
  wait(750ms)
  expect tab.texts(css(".tag.in-danger small")) == ["Flooding the nursery"]
  expect tab.texts(css(".father-card .in-danger")) == ["Flooding the nursery"]
  expect tab.is_visible("Silas's eggs have run out of oxygen.")
  wait(750ms)
  expect tab.count(css(".in-danger")) == 0
  expect tab.count(css(".toast[data-kind=warning]")) == 1
  expect tab.is_visible("Silas's 48 eggs have hatched.")
}

// ## Where it lies

fn is_news_clear(tab: BrowserTab) -> Bool {
  others = tab.bounding_boxes(css(".tag, .masthead, .toolbar, .hint"))
  tab.bounding_boxes(css(".toast")).all(news => not others.any(other => other.overlaps(news)))
}

test "at 33 seconds two hatchings cover no name, and a tap on Kip's opens his card" {
  set_time_limit(4m)
  tab = open_with_news([])
  for (width, height) in [(390, 664), (360, 640), (320, 568)] {
    tab.resize(width, height)
    wait(50ms)
    expect tab.texts(css(".toast span"))
      == ["Wade's 48 eggs have hatched.", "Kip's 56 eggs have hatched."]
    expect is_news_clear(tab)
    tab.tap("Kip")
    expect card_name(tab) == "Kip"
    tab.tap("Close")
  }
}

// In a hurry, the first news comes before the hint has gone. The held ebb then brings warnings.
test "on any upright phone, the news lies clear of the names, the title and the toolbar" {
  set_time_limit(4m)
  tab = open_phone()
  for key in ["e", "e", "e", "h"] { tab.press(key) }
  for (time, count) in [(9s, 2), (9s, 3)] {
    pass(tab, time)
    for (width, height) in [
      (320, 480), (320, 568), (360, 740), (375, 553), (390, 844), (430, 932),
    ] {
      tab.resize(width, height)
      wait(20ms)
      expect tab.count(css(".toast")) == count and is_news_clear(tab)
    }
  }
}

// Pointing at a name fails if something else takes the pointer at that point.
test "where the news lies over a name, only its × keeps the pointer from him" {
  set_time_limit(4m)
  tab = open_with_news([each("Kip", "Tide table")])
  (list, crosses) = (tab.bounding_box(css(".toasts")), tab.bounding_boxes(css(".toast button")))
  for name in ["Kip", "Mungo"] {
    tag = tab.bounding_box(name)
    expect tag.overlaps(list)
    for k in 0..25 {
      (x, y) = (tag.width * F64(k % 5 + 1) / 6.0, tag.height * F64(k / 5 + 1) / 6.0)
      point = BoundingBox { x: tag.x + x - 1.0, y: tag.y + y - 1.0, width: 2.0, height: 2.0 }
      if not crosses.any(cross => cross.overlaps(point)) { tab.point_at(name, x, y) }
    }
  }

  tab.tap(css(".toast:first-child button"))
  expect tab.texts(css(".toast span")) == ["Kip's 56 eggs have hatched."]
}
