// How much work the mud tools do. stage.tests has what's particular to fingers.
import test_tabs { BrowserTab, css, wait }

import ../life/colony { otto }
import ../life/world { World }
import ./viewer {
  activity_of, card_row, hold_mouse, loading_time, open_card, open_desktop, open_world, pass,
  table_shown, tides_shown,
}

with test_tabs

// Tide 6's row, after half a second of digging at Kip's door.
const dug_at_kips = "6 (neap) 29 28 29 20 – –"

// ## By the mouse

test "half a second of the mouse digs as much in a hurry as otherwise" {
  set_time_limit(4m)
  tab = open_desktop()
  tab.press("d")
  if each(false, true) { tab.press("h") }
  hold_mouse(tab, 440.0, 380.0, time: 500ms)
  expect tides_shown(tab)[5] == dug_at_kips
}

// ## By the key

// Whether Otto's door has been dug so deep that it's under water before the tide has come in.
fn is_otto_dug_under(tab: BrowserTab) -> Bool {
  pass(tab, 13s)
  expect tab.texts(css(".tide")) == ["Tide 1: low water"]
  activity_of(tab, "Otto") == "Waiting out the tide"
}

test "the key's digging stops, though the card is closed and the key is pressed again" {
  set_time_limit(4m)
  tab = open_world()
  open_card(tab, "Otto")
  tab.press("d")
  tab.press("u")
  wait(100ms)
  tab.click("Close")
  tab.press("u")
  expect not is_otto_dug_under(tab)
}

type Distraction = close_card | startle | change_tool | choose_another | zoom

// Digs at Otto's door with the key, and returns what his card says of the tides after the first.
fn dig_despite(tab: BrowserTab, distraction: Distraction) -> Text {
  for key in ["+", "+", "d"] { tab.press(key) }
  open_card(tab, "Otto")
  tab.press("u")
  wait(50ms)
  match distraction {
    :close_card => {
      tab.click("Close")
      tab.press("u")
      open_card(tab, "Otto")
    }
    :startle => for key in ["s", "u", "d"] { tab.press(key) }
    :change_tool => tab.press("m")
    :choose_another => open_card(tab, "Wade")
    :zoom => for key in ["-", "-", "right"] { tab.press(key) }
  }

  pass(tab, 1s)
  if distraction == :choose_another { open_card(tab, "Otto") }
  tab.press("h")
  pass(tab, 18s)
  card_row(tab, "Memory")
}

test "the key works the mud at one door for half a second, whatever is done meanwhile" {
  set_time_limit(8m)

  // The deeper his door was dug, the longer the first tide has kept it shut.
  var twin = World.new()
  for ticks in 0..75 * 60 {
    if ticks < 30 { twin.shape(59, -1) }
    twin.step()
  }

  shut_for = twin.fathers[otto].memory.tides[3] / 60
  tab = open_world()
  for distraction in Distraction.all {
    expect dig_despite(tab, distraction) == "Shut in for 36 s, 36 s, 36 s, {shut_for} s"
    tab.reload()
    wait(loading_time)
  }
}

test "a pause holds the key's digging, which then goes on and does as much as with no pause" {
  set_time_limit(4m)
  tab = open_desktop()
  open_card(tab, "Kip")
  for key in ["t", "d", "u"] { tab.press(key) }
  wait(250ms)
  if each(true, false) {
    tab.press("p")
    halfway = table_shown(tab)
    for _ in 0..4 {
      wait(500ms)
      expect table_shown(tab) == halfway
    }

    expect halfway[5] != dug_at_kips
    tab.press("p")
  }

  wait(300ms)
  expect table_shown(tab)[5] == dug_at_kips
}
