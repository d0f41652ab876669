// How the frames keep time. picture.tests has what they draw, and a GPU that's lost.
import test_tabs { wait }

import ./viewer { card_row, open_card, open_desktop }

with test_tabs

test "the world keeps time at four frames a second, and no frame moves it by more than 250 ms" {
  set_time_limit(4m)
  (frame_rate, seconds_left) = each((4, [5].list()), (1, [19, 20].list()))
  tab = open_desktop()
  open_card(tab, "Kip")
  expect card_row(tab, "Sea").starts_with("Reaches his door in 25 s")
  tab.set_frame_rate(frame_rate)
  wait(20s)
  sea = card_row(tab, "Sea")
  expect seconds_left.any(left => sea.starts_with("Reaches his door in {left} s"))
}
