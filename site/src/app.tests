// The page as a whole.
import test_tabs { BrowserTab, css, open_tab, wait }

import ./life/world { World, at_start_of_tide }
import ./page/viewer { activity_of, card_name, card_row, card_selector, hold_mouse, is_anyone_hiding, is_on, is_paused, loading_time, open_card, open_world, pass, table_shown }

with test_tabs

test "a browser with no GPU is told why there's nothing to see" {
  tab = open_tab("/")
  wait(100ms)
  expect tab.is_visible("This page needs WebGPU.")
}

test "the tags, the card and the tally say what's happening" {
  set_time_limit(4m)
  tab = open_world()
  tab.resize(1120, 700)
  pass(tab, 2200ms)
  tab.click("Pause")
  expect tab.texts(css(".tag strong")) == ["Bram", "Otto", "Kip", "Mungo", "Silas", "Wade"]
  expect ["Mungo", "Silas", "Wade"].map(name => activity_of(tab, name))
    == ["Leaping for a mate", "Carrying air", "Feeding"]
  expect tab.texts(css(".masthead p")) == ["Tide 1: low water", "0 hatched, 0 lost"]

  // Silas's tag is under his bend, and a tap on his nursery opens his card.
  tag = tab.bounding_box("Silas")
  expect (tag.x + tag.width / 2.0 - 153.2 * 5.0).abs() < 2.0
  hold_mouse(tab, 800.0, 520.0)
  expect card_name(tab) == "Silas"
  expect tab.texts(css(".father-card dd")) == [
    "52 eggs, growing eyes",
    "1.8 mouthfuls, and he expects to need 2.7",
    "68% full",
    "2 s on air, 0 s on food, 0 s on defense",
    "Shut in for 29 s, 29 s, 29 s, 29 s",
    "2 carried, 0.2 used, 0.0 released",
    "Reaches his door in 24 s, and stays 25 s",
    "Lasts 23 s",
  ]

  tab.click("Close")
  tab.click("Pause")
  pass(tab, 30s)
  expect card_name(tab) is none
  expect tab.is_visible("Wade's 48 eggs have hatched.")
  expect tab.texts(css(".masthead p")) == ["Tide 1: coming in", "104 hatched, 0 lost"]
}

// How much of the bar in one of the card's rows these parts fill, as a percentage.
fn bar_shown(tab: BrowserTab, label: Str, parts: Str = "span") -> F64 {
  bar = "{card_selector(tab, label)} .bar"
  filled = tab.bounding_boxes(css("{bar} {parts}")).sum(part => part.width)
  filled / tab.bounding_box(css(bar)).width * 100.0
}

test "Mungo's card says what he wants before he courts, and he carries air until he has it" {
  set_time_limit(4m)
  tab = open_world()
  open_card(tab, "Mungo")
  expect card_row(tab, "Oxygen") == "2.0 mouthfuls, and he wants 2.3 before he courts"
  expect 86.0 <= bar_shown(tab, "Oxygen") <= 87.0
  expect tab.texts(css(".father-card header span")) == ["Carrying air"]
  pass(tab, 2s)
  expect card_row(tab, "Oxygen") == "3.0 mouthfuls, enough to court"
  expect bar_shown(tab, "Oxygen") == 100.0
  expect tab.texts(css(".father-card header span")) == ["Leaping for a mate"]
}

test "a card says when the sea will come and go, and follows a delay even while paused" {
  set_time_limit(4m)
  tab = open_world()
  open_card(tab, "Kip")
  expect card_row(tab, "Sea") == "Reaches his door in 25 s, and stays 29 s"
  pass(tab, 30s)
  tab.press("p")
  open_card(tab, "Bram")
  expect card_row(tab, "Sea") == "Leaves his door in 27 s"
  tab.press("e")
  expect card_row(tab, "Sea") == "Leaves his door in 42 s"
}

test "a card says how long the air lasts, but only if there are eggs" {
  set_time_limit(4m)
  tab = open_world()
  open_card(tab, "Bram")
  labels: List<Text> = ["Brood", "Oxygen", "Belly", "Low tide", "Memory", "In all", "Sea"]
  expect tab.texts(css(".father-card dt")) == labels + ["Air"]
  expect card_row(tab, "Air") == "Lasts 42 s"
  open_card(tab, "Mungo")
  expect tab.texts(css(".father-card dt")) == labels
}

// What the open card says of the brood, and how full its ripeness bar is drawn, as a percentage.
fn brood_shown(tab: BrowserTab) -> (Text, F64) {
  (card_row(tab, "Brood"), bar_shown(tab, "Brood", parts: ".ripeness").round())
}

test "the ripeness bar is empty before a first brood, and from a hatch until the next is laid" {
  set_time_limit(4m)
  tab = open_world()
  open_card(tab, "Mungo")
  pass(tab, 5s)
  expect brood_shown(tab) == ("No eggs", 0.0)
  open_card(tab, "Kip")
  pass(tab, 15s)
  expect brood_shown(tab) == ("56 eggs, ready to hatch", 100.0)
  pass(tab, 40s)
  expect brood_shown(tab) == ("No eggs", 0.0)
  pass(tab, 18s)
  expect brood_shown(tab) == ("No eggs", 0.0)
  pass(tab, 42s)
  expect brood_shown(tab) == ("50 eggs, newly laid", 23.0)
  pass(tab, 30s)
  expect tab.texts(css(".tally")) == ["206 hatched, 0 lost"]
}

test "the ripeness bar stays empty after a brood has died" {
  set_time_limit(4m)
  tab = open_world()
  for _ in 0..3 { tab.click("Delay the ebb") }
  open_card(tab, "Silas")
  pass(tab, 125s)
  expect brood_shown(tab) == ("No eggs", 0.0)
}

test "the ripeness bar stays empty for a father who's kept from courting" {
  set_time_limit(4m)
  tab = open_world()
  open_card(tab, "Mungo")
  tab.set_frame_rate(5)
  for elapsed in 0..200 by 3 {
    tab.press("u")
    wait(1s * min(3, 200 - elapsed))
  }

  expect brood_shown(tab) == ("No eggs", 0.0)
}

test "eggs that suffocate during a flood get a warning and a marked tag, even in a hurry" {
  set_time_limit(4m)
  tab = open_world()
  open_card(tab, "Silas")
  tab.press("h")
  pass(tab, 18750ms)
  tab.set_frame_rate(20)
  for _ in 0..12 {
    tab.press("u")
    wait(750ms)
  }

  // That's 111 seconds of the world's time, and he's on his way down.
  expect tab.count(css(".tag.in-danger")) == 0 and tab.count(css(".toast")) == 0
  wait(750ms)
  expect tab.texts(css(".tag.in-danger small")) == ["Flooding the nursery"]
  expect tab.texts(css(".father-card .in-danger")) == ["Flooding the nursery"]
  expect tab.is_visible("Silas's eggs have run out of oxygen.")
  wait(750ms)
  expect tab.count(css(".in-danger")) == 0
  expect tab.count(css(".toast[data-kind=warning]")) == 1
  expect tab.is_visible("Silas's 48 eggs have hatched.")
}

test "the help opens and closes, and the first hint goes away" {
  set_time_limit(4m)
  tab = open_world()
  expect tab.has_text(css(".hint"), "Tap a burrow")
  tab.click("Help")
  expect tab.bounding_box(css("dialog h2")).y > 0.0
  expect tab.has_text(css("dialog"), "an amber ring is one that he still lacks")
  expect tab.has_text(css("dialog"), "▲ marks a time that's longer than that father expects")
  expect tab.has_text(css("dialog"), "he has been shut in, plus the time that's left")
  expect tab.has_text(css("dl.shortcuts"), "Delay the ebb")
  expect tab.has_text(css("dl.shortcuts"), "Tide table")
  expect tab.has_text(css("dialog"), "Toss him a worm from his card")
  expect tab.has_text(css("dl.shortcuts"), "Toss the chosen father a worm")
  tab.click("Back to the flats")
  pass(tab, 17s)
  expect tab.count(css("dialog")) == 0 and tab.count(css(".hint")) == 0
}

test "on a phone the controls fit, and keys alone can find a father and startle him" {
  set_time_limit(4m)
  tab = open_world()
  tab.resize(360, 740)
  tab.press("e")
  wait(50ms)
  bar = tab.bounding_box(css(".toolbar"))
  expect bar.x >= 0.0 and bar.x + bar.width <= 360.0
  expect tab.bounding_box("Wade").x > 360.0
  open_card(tab, "Wade")
  expect 100.0 < tab.bounding_box("Wade").x < 260.0
  tab.press("u")
  wait(100ms)
  expect tab.texts(css(".father-card header span")) == ["Hiding"]
  before = tab.bounding_box("Wade").x
  tab.press("left")
  expect (tab.bounding_box("Wade").x - before - 36.0).abs() < 1.0
}

test "a pause stops the world until it's touched, and a new visit begins the morning again" {
  set_time_limit(4m)
  tab = open_world()
  open_card(tab, "Silas")
  pass(tab, 2s)
  tab.click("Pause")
  paused = tab.texts(css(".father-card dd"))
  expect card_row(tab, "In all") == "2 carried, 0.2 used, 0.0 released"
  pass(tab, 5s)
  expect tab.texts(css(".father-card dd")) == paused

  hold_mouse(tab, 60.0, 168.0, time: 10ms)
  expect not is_paused(tab)
  pass(tab, 30s)
  expect tab.texts(css(".tally")) == ["104 hatched, 0 lost"]

  tab.reload()
  wait(loading_time)
  expect tab.texts(css(".masthead p")) == ["Tide 1: low water", "0 hatched, 0 lost"]
}

// Whether Otto's door has been dug so deep that it's under water before the tide has come in.
fn is_otto_dug_under(tab: BrowserTab) -> Bool {
  pass(tab, 13s)
  expect tab.texts(css(".tide")) == ["Tide 1: low water"]
  activity_of(tab, "Otto") == "Waiting out the tide"
}

test "the key's digging stops, though the card is closed and the key is pressed again" {
  set_time_limit(4m)
  tab = open_world()
  open_card(tab, "Otto")
  tab.press("d")
  tab.press("u")
  wait(100ms)
  tab.click("Close")
  tab.press("u")
  expect not is_otto_dug_under(tab)
}

type Distraction = close_card | startle | change_tool | choose_another | zoom

// Digs at Otto's door with the key, and returns what his card says of the tides after the first.
fn dig_despite(tab: BrowserTab, distraction: Distraction) -> Text {
  for key in ["+", "+", "d"] { tab.press(key) }
  open_card(tab, "Otto")
  tab.press("u")
  wait(50ms)
  match distraction {
    :close_card => {
      tab.click("Close")
      tab.press("u")
      open_card(tab, "Otto")
    }
    :startle => for key in ["s", "u", "d"] { tab.press(key) }
    :change_tool => tab.press("m")
    :choose_another => open_card(tab, "Wade")
    :zoom => for key in ["-", "-", "right"] { tab.press(key) }
  }

  pass(tab, 1s)
  if distraction == :choose_another { open_card(tab, "Otto") }
  tab.press("h")
  pass(tab, 18s)
  card_row(tab, "Memory")
}

test "the key works the mud at one door for half a second, whatever is done meanwhile" {
  set_time_limit(8m)

  // The deeper his door was dug, the longer the first tide has kept it shut.
  var twin = World.new()
  for ticks in 0..75 * 60 {
    if ticks < 30 { twin.shape(59, -1) }
    twin.step()
  }

  shut_for = twin.fathers[1].memory.tides[3] / 60
  tab = open_world()
  for distraction in Distraction.all {
    expect dig_despite(tab, distraction) == "Shut in for 36 s, 36 s, 36 s, {shut_for} s"
    tab.reload()
    wait(loading_time)
  }
}

test "the arrow keys still move the view after a button has been clicked" {
  set_time_limit(4m)
  tab = open_world()
  tab.press("+")
  tab.click("Pause")
  before = tab.bounding_box("Kip").x
  tab.press("left")
  expect (tab.bounding_box("Kip").x - before - 67.2).abs() < 1.0
}

// Where Kip's tag is after each of the view's keys in turn.
fn steer_from(tab: BrowserTab, control: Str?) -> List<(F64, F64)> {
  ["+", "left", "up", "right", "down", "-", "0"].map(key => {
    if control is some(label) { tab.press_in(label, key) } else { tab.press(key) }
    box = tab.bounding_box("Kip")
    (box.x.round(), box.y.round())
  })
}

test "each of the view's keys does the same, wherever the focus is" {
  set_time_limit(4m)
  tab = open_world()
  tab.press("p")
  unfocused = steer_from(tab, none)
  for k in 1..6 { expect unfocused[k] != unfocused[k - 1] }
  tab.click("Kip")
  for control in ["Startle", "Dig", "Delay the ebb", "Pause", "Help", "Bram", "Kip", "Close"] {
    expect steer_from(tab, control) == unfocused
  }
}

test "a right click startles nobody" {
  set_time_limit(4m)
  tab = open_world()
  tab.right_click(css("canvas"))
  wait(100ms)
  expect not is_anyone_hiding(tab)
  tab.click(css("canvas"))
  wait(100ms)
  expect is_anyone_hiding(tab)
}

// Any use of a tool wakes a paused world.
test "each tool answers to the main button, and not to the menu's" {
  set_time_limit(4m)
  tab = open_world()
  for tool in ["Pile mud", "Dig", "Startle"] {
    tab.click(tool)
    tab.click("Pause")
    tab.right_click(css("canvas"))
    expect is_paused(tab)
    tab.click(css("canvas"))
    expect not is_paused(tab)
  }
}

// Kip is defending his doorway and Mungo is leaping for a mate, which make the two widest tags.
fn open_with_wide_tags() -> BrowserTab {
  tab = open_world()
  pass(tab, 11s)
  tab.press("p")
  expect activity_of(tab, "Kip") == "Defending the doorway"
  expect activity_of(tab, "Mungo") == "Leaping for a mate"
  tab
}

test "on a phone that's on its side, neighbors' tags stay apart" {
  set_time_limit(4m)
  tab = open_with_wide_tags()
  tab.resize(844, 390)
  wait(50ms)
  expect not tab.bounding_box("Kip").overlaps(tab.bounding_box("Mungo"))
}

const window_shapes: List<(Int, Int)> = [
  (320, 568), (360, 740), (768, 1024), (568, 320), (667, 375), (844, 390), (900, 500), (1024, 600),
  (1366, 650), (1440, 790),
]

test "in a window of any shape, no text falls off the bottom or overlaps other text" {
  set_time_limit(4m)
  tab = open_with_wide_tags()
  for (width, height) in window_shapes {
    tab.resize(width, height)
    wait(50ms)
    boxes = tab.bounding_boxes(css(".masthead, .toolbar, .hint, .tag"))
    expect boxes.size == 9
    for k, box in boxes {
      expect box.y >= 0.0 and box.y + box.height <= F64(height)
      for other in boxes[..k] { expect not box.overlaps(other) }
    }
  }
}

fn marked_in(tab: BrowserTab, row: Int) -> Int {
  tab.count(css(".tide-table tbody tr:nth-child({row}) .unexpected"))
}

test "the tide table opens and closes, marks the springs, and follows a delay while paused" {
  set_time_limit(4m)
  tab = open_world()
  tab.press("p")
  expect tab.count(css(".tide-table")) == 0
  tab.click("Tide table")
  expect tab.texts(css(".tide-table th"))
    == ["Tide", "Bram", "Otto", "Kip", "Mungo", "Silas", "Wade"]
  morning = table_shown(tab)
  expect morning == [
    "1 34 34 29 30 25 26",
    "2 (spring) 56 57 52 53 48 49",
    "3 (spring) 52 52 47 48 43 44",
    "4 39 40 35 35 30 31",
    "5 35 35 29 29 23 24",
    "6 (neap) 29 30 21 22 – –",
    "7 (neap) 20 21 9 10 – –",
    "8 33 33 27 28 22 23",
  ]

  expect List.filled_by(8, k => marked_in(tab, k + 1)) == [0, 6, 6, 0, 0, 0, 0, 0]
  tab.click("Delay the ebb")
  expect table_shown(tab)[0] == "1 49 49 44 45 40 41" and table_shown(tab)[1..] == morning[1..]
  expect marked_in(tab, 1) == 6
  tab.press("t")
  expect tab.count(css(".tide-table")) == 0 and not is_on(tab, "Tide table")
  tab.press("t")
  expect tab.count(css(".tide-table")) == 1 and is_paused(tab)
  tab.click("Tide table")
  expect tab.count(css(".tide-table")) == 0
}

test "a delay marks the doors that are covered, and the marks stay as their times run down" {
  set_time_limit(4m)
  tab = open_world()
  tab.press("t")
  pass(tab, 40s)
  expect marked_in(tab, 1) == 0
  tab.press("e")
  expect marked_in(tab, 1) == 6
  pass(tab, 24950ms)
  expect table_shown(tab)[0] == "1 7 7 4 5 2 3" and marked_in(tab, 1) == 6
}

// Hurries the page through about this many ticks, at 48 to a frame.
fn hurry_through(tab: BrowserTab, ticks: Int) {
  tab.set_frame_rate(5)
  tab.press("h")
  wait(200ms * ticks.ceil_div(48))
  tab.press("h")
  tab.set_frame_rate(60)
}

test "in a neap the table shows a door that's missed, until it's dug" {
  set_time_limit(16m)
  tab = open_world()
  tab.press("t")
  hurry_through(tab, at_start_of_tide(7).ticks + 60)
  open_card(tab, "Wade")
  expect tab.texts(css(".tide")) == ["Tide 7 (neap): low water"]
  expect tab.texts(css(".tide-table td:first-child")).join(", ")
    == "7 (neap), 8, 9, 10 (spring), 11 (spring), 12, 13, 14 (neap)"
  expect table_shown(tab)[0] == "7 (neap) 20 21 9 10 – –"
  expect card_row(tab, "Sea") == "Won't reach his door until tide 8"

  tab.press("d")
  for _ in 0..2 {
    tab.press("u")
    wait(500ms)
  }

  expect tab.texts(css(".tide-table td"))[6] != "–" and card_row(tab, "Sea").starts_with("Reaches")
}

test "a colony whose table and cards are open ends just as one that nobody looks at" {
  set_time_limit(32m)
  twin = at_start_of_tide(25)
  tab = open_world()
  tab.press("t")
  for father in twin.fathers {
    open_card(tab, father.name)
    hurry_through(tab, twin.ticks / 6)
  }

  // The page is a few seconds ahead of its twin, at a low water when nothing hatches or dies.
  (hatched, lost) =
    (twin.fathers.sum(one => one.nest.hatched), twin.fathers.sum(one => one.nest.lost))
  expect tab.texts(css(".masthead p"))
    == ["Tide 25: low water", "{hatched.with_commas()} hatched, {lost} lost"]
  expect tab.texts(css(".tally")) == ["2,285 hatched, 129 lost"]
}

test "in a window of 1120 by 700 the table is above the highest door, and the tools work under it" {
  set_time_limit(4m)
  tab = open_world()
  tab.resize(1120, 700)
  for key in ["t", "p"] { tab.press(key) }
  open_card(tab, "Kip")

  // Mud can be piled to a height of 34, and every nursery is below its door.
  table = tab.bounding_box(css(".tide-table"))
  expect table.y + table.height < (86.0 - 34.0) * 5.0
  expect not table.overlaps(tab.bounding_box(css(".father-card")))
  hold_mouse(tab, table.x + 100.0, table.y + 100.0)
  expect not is_paused(tab)
}

// The heading is at its longest in a spring tide that's held.
test "in a window of any shape, the table, the card, the heading and the toolbar fit and stay apart" {
  set_time_limit(4m)
  tab = open_world()
  pass(tab, 100s)
  for _ in 0..3 { tab.press("e") }
  pass(tab, 47s)
  tab.press("p")
  expect tab.texts(css(".tide")) == ["Tide 2 (spring): the ebb is held back"]
  open_card(tab, "Kip")
  for panels in [3, 4] {
    for (width, height) in window_shapes + [(390, 844), (930, 700), (1120, 700)] {
      tab.resize(width, height)
      wait(20ms)
      boxes = tab.bounding_boxes(css(".masthead, .toolbar, .tide-table, .father-card"))
      expect boxes.size == panels
      for k, box in boxes {
        expect box.x >= 0.0 and box.x + box.width <= F64(width)
        expect box.y >= 0.0 and box.y + box.height <= F64(height)
        for other in boxes[..k] { expect not box.overlaps(other) }
      }

      if panels == 4 {
        expect not tab.overflows_horizontally(css(".tide-table div"))
      }
    }

    tab.press("t")
  }
}

const toss = "Toss him a worm"

test "the button tosses Wade a worm, and his tag and card say that he's eating it" {
  set_time_limit(4m)
  tab = open_world()
  open_card(tab, "Wade")
  tab.click(toss)
  wait(50ms)
  expect tab.texts(css(".tag small")).find("Eating a worm") == 5 and tab.is_disabled(toss)
  expect tab.texts(css(".father-card header span")) == ["Eating a worm"]
  pass(tab, 2800ms)
  expect card_row(tab, "Belly") == "93% full" and not tab.is_disabled(toss)
  expect card_row(tab, "Low tide") == "0 s on air, 1 s on food, 0 s on defense"
}

test "three presses of W toss one worm, and leave a paused world paused" {
  set_time_limit(4m)
  tab = open_world()
  tab.press("p")
  open_card(tab, "Wade")
  before = card_row(tab, "Belly")
  expect not tab.is_disabled(toss)
  for _ in 0..3 { tab.press("w") }
  pass(tab, 2s)
  expect tab.is_disabled(toss) and is_paused(tab)
  expect card_row(tab, "Belly") == before

  // A second worm would have filled him.
  tab.press("p")
  pass(tab, 2900ms)
  expect card_row(tab, "Belly") == "93% full" and not tab.is_disabled(toss)

  // The button leaves the world paused too, and the keys still work once it's disabled.
  tab.press("p")
  tab.click(toss)
  expect tab.is_disabled(toss) and is_paused(tab)
  tab.press("p")
  wait(50ms)
  expect tab.texts(css(".father-card header span")) == ["Eating a worm"]
}

test "W tosses nothing with no father chosen, or to a door that's covered" {
  set_time_limit(4m)
  tab = open_world()
  open_card(tab, "Wade")
  tab.click("Close")
  tab.press("w")
  for name in ["Otto", "Kip", "Mungo", "Silas", "Wade", "Bram"] {
    open_card(tab, name)
    expect not tab.is_disabled(toss)
  }

  pass(tab, 30s)
  expect card_row(tab, "Sea") == "Leaves his door in 27 s" and tab.is_disabled(toss)
  tab.press("w")
  expect tab.count(css(".has-worm")) == 0
  pass(tab, 28s)
  expect not tab.is_disabled(toss)
}

test "in a window of any shape, the worm's button is a finger's size and needs no scrolling" {
  set_time_limit(4m)
  tab = open_with_wide_tags()
  open_card(tab, "Kip")

  // The table opens, a worm is tossed, and the table closes.
  for key in ["", "t", "w", "t"] {
    if key != "" { tab.press(key) }
    for (width, height) in window_shapes {
      tab.resize(width, height)
      wait(20ms)
      (card, button) = (tab.bounding_box(css(".father-card")), tab.bounding_box(toss))
      expect button.width >= 44.0 and button.height >= 44.0
      expect button.y >= card.y and button.y + button.height <= card.y + card.height
      expect not tab.overflows_horizontally(css(".father-card"))
    }
  }
}

test "in a window of any shape, the card ends above the worm at the highest door" {
  set_time_limit(4m)
  tab = open_world()
  tab.press("p")
  open_card(tab, "Silas")
  tab.press("w")

  // The top of his worm is at a height of 18, and the middle of the window is at 16.
  for (width, height) in window_shapes + [(375, 667), (1120, 700)] {
    tab.resize(width, height)
    wait(20ms)
    card = tab.bounding_box(css(".father-card"))
    expect card.y + card.height < F64(height) * 0.487
  }
}
