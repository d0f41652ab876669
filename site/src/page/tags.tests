// The names under the burrows.
import test_tabs { wait }

import ./viewer { card_name, is_paused, open_desktop, open_with_wide_tags, tides_shown }

with test_tabs

test "a tap on a name opens, changes or closes the card, and with none open U does nothing" {
  set_time_limit(4m)
  tab = open_desktop()
  tab.press("p")
  cards = ["Kip", "Otto", "Otto"].map(name => {
    tab.tap(name)
    card_name(tab) else "closed"
  })

  expect cards == ["Kip", "Otto", "closed"]
  for key in ["d", "u"] { tab.press(key) }
  wait(1s)
  expect is_paused(tab) and tides_shown(tab)[5] == "6 (neap) 29 30 21 22 – –"
}

test "on a phone that's on its side, neighbors' tags stay apart" {
  set_time_limit(4m)
  tab = open_with_wide_tags()
  tab.resize(844, 390)
  wait(50ms)
  expect not tab.bounding_box("Kip").overlaps(tab.bounding_box("Mungo"))
}
