// The names under the burrows.
import test_tabs { wait }

import ./viewer { open_with_wide_tags }

with test_tabs

test "on a phone that's on its side, neighbors' tags stay apart" {
  set_time_limit(4m)
  tab = open_with_wide_tags()
  tab.resize(844, 390)
  wait(50ms)
  expect not tab.bounding_box("Kip").overlaps(tab.bounding_box("Mungo"))
}
