// The world's pace.
import test_tabs { css, wait }

import ./viewer {
  card_row, hold_mouse, is_on, is_paused, loading_time, open_card, open_desktop, open_world, pass,
}

with test_tabs

test "a pause stops the world until it's touched, and a new visit begins the morning again" {
  set_time_limit(4m)
  tab = open_world()
  open_card(tab, "Silas")
  pass(tab, 2s)
  tab.click("Pause")
  paused = tab.texts(css(".father-card dd"))
  expect card_row(tab, "In all") == "2 carried, 0.2 used, 0.0 released"
  pass(tab, 5s)
  expect tab.texts(css(".father-card dd")) == paused

  hold_mouse(tab, 60.0, 168.0, time: 10ms)
  expect not is_paused(tab)
  pass(tab, 30s)
  expect tab.texts(css(".tally")) == ["104 hatched, 0 lost"]

  tab.reload()
  wait(loading_time)
  expect tab.texts(css(".masthead p")) == ["Tide 1: low water", "0 hatched, 0 lost"]
}

test "Hurry and Pause each turn the other off, and Pause twice leaves both off" {
  set_time_limit(4m)
  tab = open_desktop()
  paces = ["h", "p", "p", "p", "h"].map(key => {
    tab.press(key)
    ["Hurry", "Pause"].filter(button => is_on(tab, button)).join(" and ")
  })

  expect paces == ["Hurry", "Pause", "", "Pause", "Hurry"]
}
