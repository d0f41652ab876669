// The page as a whole.
import test_tabs { BrowserTab, css, open_tab, wait }

import ./life/world { World }
import ./page/viewer { activity_of, card_name, card_row, hold_mouse, is_anyone_hiding, is_paused, loading_time, open_card, open_with_wide_tags, open_world, pass, window_shapes }

with test_tabs

test "a browser with no GPU is told why there's nothing to see" {
  tab = open_tab("/")
  wait(100ms)
  expect tab.is_visible("This page needs WebGPU.")
}

test "the tags, the card and the tally say what's happening" {
  set_time_limit(4m)
  tab = open_world()
  tab.resize(1120, 700)
  pass(tab, 2200ms)
  tab.click("Pause")
  expect tab.texts(css(".tag strong")) == ["Bram", "Otto", "Kip", "Mungo", "Silas", "Wade"]
  expect ["Mungo", "Silas", "Wade"].map(name => activity_of(tab, name))
    == ["Leaping for a mate", "Carrying air", "Feeding"]
  expect tab.texts(css(".masthead p")) == ["Tide 1: low water", "0 hatched, 0 lost"]

  // Silas's tag is under his bend, and a tap on his nursery opens his card.
  tag = tab.bounding_box("Silas")
  expect (tag.x + tag.width / 2.0 - 153.2 * 5.0).abs() < 2.0
  hold_mouse(tab, 800.0, 520.0)
  expect card_name(tab) == "Silas"
  expect tab.texts(css(".father-card dd")) == [
    "52 eggs, growing eyes",
    "1.8 mouthfuls, and he expects to need 2.7",
    "68% full",
    "2 s on air, 0 s on food, 0 s on defense",
    "Shut in for 29 s, 29 s, 29 s, 29 s",
    "2 carried, 0.2 used, 0.0 released",
    "Reaches his door in 24 s, and stays 25 s",
    "Lasts 23 s",
  ]

  tab.click("Close")
  tab.click("Pause")
  pass(tab, 30s)
  expect card_name(tab) is none
  expect tab.is_visible("Wade's 48 eggs have hatched.")
  expect tab.texts(css(".masthead p")) == ["Tide 1: coming in", "104 hatched, 0 lost"]
}

test "eggs that suffocate during a flood get a warning and a marked tag, even in a hurry" {
  set_time_limit(4m)
  tab = open_world()
  open_card(tab, "Silas")
  tab.press("h")
  pass(tab, 18750ms)
  tab.set_frame_rate(20)
  for _ in 0..12 {
    tab.press("u")
    wait(750ms)
  }

  // That's 111 seconds of the world's time, and he's on his way down.
  expect tab.count(css(".tag.in-danger")) == 0 and tab.count(css(".toast")) == 0
  wait(750ms)
  expect tab.texts(css(".tag.in-danger small")) == ["Flooding the nursery"]
  expect tab.texts(css(".father-card .in-danger")) == ["Flooding the nursery"]
  expect tab.is_visible("Silas's eggs have run out of oxygen.")
  wait(750ms)
  expect tab.count(css(".in-danger")) == 0
  expect tab.count(css(".toast[data-kind=warning]")) == 1
  expect tab.is_visible("Silas's 48 eggs have hatched.")
}

test "the help opens and closes, and the first hint goes away" {
  set_time_limit(4m)
  tab = open_world()
  expect tab.has_text(css(".hint"), "Tap a burrow")
  tab.click("Help")
  expect tab.bounding_box(css("dialog h2")).y > 0.0
  expect tab.has_text(css("dialog"), "an amber ring is one that he still lacks")
  expect tab.has_text(css("dialog"), "▲ marks a time that's longer than that father expects")
  expect tab.has_text(css("dialog"), "he has been shut in, plus the time that's left")
  expect tab.has_text(css("dl.shortcuts"), "Delay the ebb")
  expect tab.has_text(css("dl.shortcuts"), "Tide table")
  expect tab.has_text(css("dialog"), "Toss him a worm from his card")
  expect tab.has_text(css("dl.shortcuts"), "Toss the chosen father a worm")
  tab.click("Back to the flats")
  pass(tab, 17s)
  expect tab.count(css("dialog")) == 0 and tab.count(css(".hint")) == 0
}

test "on a phone the controls fit, and keys alone can find a father and startle him" {
  set_time_limit(4m)
  tab = open_world()
  tab.resize(360, 740)
  tab.press("e")
  wait(50ms)
  bar = tab.bounding_box(css(".toolbar"))
  expect bar.x >= 0.0 and bar.x + bar.width <= 360.0
  expect tab.bounding_box("Wade").x > 360.0
  open_card(tab, "Wade")
  expect 100.0 < tab.bounding_box("Wade").x < 260.0
  tab.press("u")
  wait(100ms)
  expect tab.texts(css(".father-card header span")) == ["Hiding"]
  before = tab.bounding_box("Wade").x
  tab.press("left")
  expect (tab.bounding_box("Wade").x - before - 36.0).abs() < 1.0
}

test "a pause stops the world until it's touched, and a new visit begins the morning again" {
  set_time_limit(4m)
  tab = open_world()
  open_card(tab, "Silas")
  pass(tab, 2s)
  tab.click("Pause")
  paused = tab.texts(css(".father-card dd"))
  expect card_row(tab, "In all") == "2 carried, 0.2 used, 0.0 released"
  pass(tab, 5s)
  expect tab.texts(css(".father-card dd")) == paused

  hold_mouse(tab, 60.0, 168.0, time: 10ms)
  expect not is_paused(tab)
  pass(tab, 30s)
  expect tab.texts(css(".tally")) == ["104 hatched, 0 lost"]

  tab.reload()
  wait(loading_time)
  expect tab.texts(css(".masthead p")) == ["Tide 1: low water", "0 hatched, 0 lost"]
}

// Whether Otto's door has been dug so deep that it's under water before the tide has come in.
fn is_otto_dug_under(tab: BrowserTab) -> Bool {
  pass(tab, 13s)
  expect tab.texts(css(".tide")) == ["Tide 1: low water"]
  activity_of(tab, "Otto") == "Waiting out the tide"
}

test "the key's digging stops, though the card is closed and the key is pressed again" {
  set_time_limit(4m)
  tab = open_world()
  open_card(tab, "Otto")
  tab.press("d")
  tab.press("u")
  wait(100ms)
  tab.click("Close")
  tab.press("u")
  expect not is_otto_dug_under(tab)
}

type Distraction = close_card | startle | change_tool | choose_another | zoom

// Digs at Otto's door with the key, and returns what his card says of the tides after the first.
fn dig_despite(tab: BrowserTab, distraction: Distraction) -> Text {
  for key in ["+", "+", "d"] { tab.press(key) }
  open_card(tab, "Otto")
  tab.press("u")
  wait(50ms)
  match distraction {
    :close_card => {
      tab.click("Close")
      tab.press("u")
      open_card(tab, "Otto")
    }
    :startle => for key in ["s", "u", "d"] { tab.press(key) }
    :change_tool => tab.press("m")
    :choose_another => open_card(tab, "Wade")
    :zoom => for key in ["-", "-", "right"] { tab.press(key) }
  }

  pass(tab, 1s)
  if distraction == :choose_another { open_card(tab, "Otto") }
  tab.press("h")
  pass(tab, 18s)
  card_row(tab, "Memory")
}

test "the key works the mud at one door for half a second, whatever is done meanwhile" {
  set_time_limit(8m)

  // The deeper his door was dug, the longer the first tide has kept it shut.
  var twin = World.new()
  for ticks in 0..75 * 60 {
    if ticks < 30 { twin.shape(59, -1) }
    twin.step()
  }

  shut_for = twin.fathers[1].memory.tides[3] / 60
  tab = open_world()
  for distraction in Distraction.all {
    expect dig_despite(tab, distraction) == "Shut in for 36 s, 36 s, 36 s, {shut_for} s"
    tab.reload()
    wait(loading_time)
  }
}

test "the arrow keys still move the view after a button has been clicked" {
  set_time_limit(4m)
  tab = open_world()
  tab.press("+")
  tab.click("Pause")
  before = tab.bounding_box("Kip").x
  tab.press("left")
  expect (tab.bounding_box("Kip").x - before - 67.2).abs() < 1.0
}

// Where Kip's tag is after each of the view's keys in turn.
fn steer_from(tab: BrowserTab, control: Str?) -> List<(F64, F64)> {
  ["+", "left", "up", "right", "down", "-", "0"].map(key => {
    if control is some(label) { tab.press_in(label, key) } else { tab.press(key) }
    box = tab.bounding_box("Kip")
    (box.x.round(), box.y.round())
  })
}

test "each of the view's keys does the same, wherever the focus is" {
  set_time_limit(4m)
  tab = open_world()
  tab.press("p")
  unfocused = steer_from(tab, none)
  for k in 1..6 { expect unfocused[k] != unfocused[k - 1] }
  tab.click("Kip")
  for control in ["Startle", "Dig", "Delay the ebb", "Pause", "Help", "Bram", "Kip", "Close"] {
    expect steer_from(tab, control) == unfocused
  }
}

test "a right click startles nobody" {
  set_time_limit(4m)
  tab = open_world()
  tab.right_click(css("canvas"))
  wait(100ms)
  expect not is_anyone_hiding(tab)
  tab.click(css("canvas"))
  wait(100ms)
  expect is_anyone_hiding(tab)
}

// Any use of a tool wakes a paused world.
test "each tool answers to the main button, and not to the menu's" {
  set_time_limit(4m)
  tab = open_world()
  for tool in ["Pile mud", "Dig", "Startle"] {
    tab.click(tool)
    tab.click("Pause")
    tab.right_click(css("canvas"))
    expect is_paused(tab)
    tab.click(css("canvas"))
    expect not is_paused(tab)
  }
}

test "on a phone that's on its side, neighbors' tags stay apart" {
  set_time_limit(4m)
  tab = open_with_wide_tags()
  tab.resize(844, 390)
  wait(50ms)
  expect not tab.bounding_box("Kip").overlaps(tab.bounding_box("Mungo"))
}

test "in a window of any shape, no text falls off the bottom or overlaps other text" {
  set_time_limit(4m)
  tab = open_with_wide_tags()
  for (width, height) in window_shapes {
    tab.resize(width, height)
    wait(50ms)
    boxes = tab.bounding_boxes(css(".masthead, .toolbar, .hint, .tag"))
    expect boxes.size == 9
    for k, box in boxes {
      expect box.y >= 0.0 and box.y + box.height <= F64(height)
      for other in boxes[..k] { expect not box.overlaps(other) }
    }
  }
}

// The heading is at its longest in a spring tide that's held.
test "in a window of any shape, the table, the card, the heading and the toolbar fit and stay apart" {
  set_time_limit(4m)
  tab = open_world()
  pass(tab, 100s)
  for _ in 0..3 { tab.press("e") }
  pass(tab, 47s)
  tab.press("p")
  expect tab.texts(css(".tide")) == ["Tide 2 (spring): the ebb is held back"]
  open_card(tab, "Kip")
  for panels in [3, 4] {
    for (width, height) in window_shapes + [(390, 844), (930, 700), (1120, 700)] {
      tab.resize(width, height)
      wait(20ms)
      boxes = tab.bounding_boxes(css(".masthead, .toolbar, .tide-table, .father-card"))
      expect boxes.size == panels
      for k, box in boxes {
        expect box.x >= 0.0 and box.x + box.width <= F64(width)
        expect box.y >= 0.0 and box.y + box.height <= F64(height)
        for other in boxes[..k] { expect not box.overlaps(other) }
      }

      if panels == 4 {
        expect not tab.overflows_horizontally(css(".tide-table div"))
      }
    }

    tab.press("t")
  }
}
