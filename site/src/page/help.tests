// The help, and the first hint.
import test_tabs { css }

import ./viewer { open_world, pass }

with test_tabs

test "the help opens and closes, and the first hint goes away" {
  set_time_limit(4m)
  tab = open_world()
  expect tab.has_text(css(".hint"), "Tap a burrow")
  tab.click("Help")
  expect tab.bounding_box(css("dialog h2")).y > 0.0
  expect tab.has_text(css("dialog"), "an amber ring is one that he still lacks")
  expect tab.has_text(css("dialog"), "▲ marks a time that's longer than that father expects")
  expect tab.has_text(css("dialog"), "he has been shut in, plus the time that's left")
  expect tab.has_text(css("dl.shortcuts"), "Delay the ebb")
  expect tab.has_text(css("dl.shortcuts"), "Tide table")
  expect tab.has_text(css("dialog"), "Toss him a worm from his card")
  expect tab.has_text(css("dl.shortcuts"), "Toss the chosen father a worm")
  tab.click("Back to the flats")
  pass(tab, 17s)
  expect tab.count(css("dialog")) == 0 and tab.count(css(".hint")) == 0
}

test "the first hint gives way to the tide table, unless there's room for it under the burrows" {
  set_time_limit(4m)
  (width, height, has_room) = each((1120, 700, false), (390, 844, false), (1440, 900, true))
  tab = open_world(width: width, height: height)
  expect tab.is_visible(css(".hint"))
  tab.press("t")
  expect tab.is_visible(css(".hint")) == has_room
  tab.press("t")
  expect tab.is_visible(css(".hint"))
}
