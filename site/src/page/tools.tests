// How much work the mud tools do. stage.tests has what's particular to fingers.
import test_tabs { BrowserTab, css, wait }

import ../life/world { World }
import ./viewer { activity_of, card_row, loading_time, open_card, open_world, pass }

with test_tabs

// ## By the key

// Whether Otto's door has been dug so deep that it's under water before the tide has come in.
fn is_otto_dug_under(tab: BrowserTab) -> Bool {
  pass(tab, 13s)
  expect tab.texts(css(".tide")) == ["Tide 1: low water"]
  activity_of(tab, "Otto") == "Waiting out the tide"
}

test "the key's digging stops, though the card is closed and the key is pressed again" {
  set_time_limit(4m)
  tab = open_world()
  open_card(tab, "Otto")
  tab.press("d")
  tab.press("u")
  wait(100ms)
  tab.click("Close")
  tab.press("u")
  expect not is_otto_dug_under(tab)
}

type Distraction = close_card | startle | change_tool | choose_another | zoom

// Digs at Otto's door with the key, and returns what his card says of the tides after the first.
fn dig_despite(tab: BrowserTab, distraction: Distraction) -> Text {
  for key in ["+", "+", "d"] { tab.press(key) }
  open_card(tab, "Otto")
  tab.press("u")
  wait(50ms)
  match distraction {
    :close_card => {
      tab.click("Close")
      tab.press("u")
      open_card(tab, "Otto")
    }
    :startle => for key in ["s", "u", "d"] { tab.press(key) }
    :change_tool => tab.press("m")
    :choose_another => open_card(tab, "Wade")
    :zoom => for key in ["-", "-", "right"] { tab.press(key) }
  }

  pass(tab, 1s)
  if distraction == :choose_another { open_card(tab, "Otto") }
  tab.press("h")
  pass(tab, 18s)
  card_row(tab, "Memory")
}

test "the key works the mud at one door for half a second, whatever is done meanwhile" {
  set_time_limit(8m)

  // The deeper his door was dug, the longer the first tide has kept it shut.
  var twin = World.new()
  for ticks in 0..75 * 60 {
    if ticks < 30 { twin.shape(59, -1) }
    twin.step()
  }

  shut_for = twin.fathers[1].memory.tides[3] / 60
  tab = open_world()
  for distraction in Distraction.all {
    expect dig_despite(tab, distraction) == "Shut in for 36 s, 36 s, 36 s, {shut_for} s"
    tab.reload()
    wait(loading_time)
  }
}
