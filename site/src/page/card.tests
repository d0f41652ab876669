// What a father's card shows, and what its button does.
import test_tabs { BrowserTab, css, wait }

import ./viewer {
  card_row, card_selector, is_paused, open_card, open_desktop, open_with_wide_tags, open_world,
  pass, window_shapes,
}

with test_tabs

const toss = "Toss him a worm"

// How much of the bar in one of the card's rows these parts fill, as a percentage.
fn bar_shown(tab: BrowserTab, label: Str, parts: Str = "span") -> F64 {
  bar = "{card_selector(tab, label)} .bar"
  filled = tab.bounding_boxes(css("{bar} {parts}")).sum(part => part.width)
  filled / tab.bounding_box(css(bar)).width * 100.0
}

// What the open card says of the brood, and how full its ripeness bar is drawn, as a percentage.
fn brood_shown(tab: BrowserTab) -> (Text, F64) {
  (card_row(tab, "Brood"), bar_shown(tab, "Brood", parts: ".ripeness").round())
}

// ## The brood

test "the ripeness bar is empty before a first brood, and from a hatch until the next is laid" {
  set_time_limit(16m)
  tab = open_world()
  open_card(tab, "Mungo")
  pass(tab, 5s)
  expect brood_shown(tab) == ("No eggs", 0.0)
  open_card(tab, "Kip")
  pass(tab, 15s)
  expect brood_shown(tab) == ("56 eggs, ready to hatch", 100.0)
  pass(tab, 40s)
  expect brood_shown(tab) == ("No eggs", 0.0)
  pass(tab, 18s)
  expect brood_shown(tab) == ("No eggs", 0.0)
  pass(tab, 42s)
  expect brood_shown(tab) == ("50 eggs, newly laid", 23.0)
  pass(tab, 30s)
  expect tab.texts(css(".tally")) == ["206 hatched, 0 lost"]
}

test "the ripeness bar stays empty after a brood has died" {
  set_time_limit(4m)
  tab = open_world()
  for _ in 0..3 { tab.click("Delay the ebb") }
  open_card(tab, "Silas")
  pass(tab, 125s)
  expect brood_shown(tab) == ("No eggs", 0.0)
}

test "the ripeness bar stays empty for a father who's kept from courting" {
  set_time_limit(16m)
  tab = open_world()
  open_card(tab, "Mungo")
  tab.set_frame_rate(5)
  for elapsed in 0..200 by 3 {
    tab.press("u")
    wait(1s * min(3, 200 - elapsed))
  }

  expect brood_shown(tab) == ("No eggs", 0.0)
}

// ## The oxygen and the sea

test "Silas's oxygen bar is silver for what he has, and then amber for what he lacks" {
  set_time_limit(4m)
  tab = open_desktop()
  tab.press("p")
  open_card(tab, "Silas")
  expect card_row(tab, "Oxygen") == "1.0 mouthfuls, and he expects to need 2.7"
  expect (bar_shown(tab, "Oxygen", parts: ".stocking") - 37.0).abs() <= 1.0
  expect (bar_shown(tab, "Oxygen", parts: ".stocking + .lacking") - 63.0).abs() <= 1.0
}

test "Mungo's card says what he wants before he courts, and he carries air until he has it" {
  set_time_limit(4m)
  tab = open_world()
  open_card(tab, "Mungo")
  expect card_row(tab, "Oxygen") == "2.0 mouthfuls, and he wants 2.3 before he courts"
  expect 86.0 <= bar_shown(tab, "Oxygen") <= 87.0
  expect tab.texts(css(".father-card header span")) == ["Carrying air"]
  pass(tab, 2s)
  expect card_row(tab, "Oxygen") == "3.0 mouthfuls, enough to court"
  expect bar_shown(tab, "Oxygen") == 100.0
  expect tab.texts(css(".father-card header span")) == ["Leaping for a mate"]
}

test "a card says how long the air lasts, but only if there are eggs" {
  set_time_limit(4m)
  tab = open_world()
  open_card(tab, "Bram")
  labels: List<Text> = ["Brood", "Oxygen", "Belly", "Low tide", "Memory", "In all", "Sea"]
  expect tab.texts(css(".father-card dt")) == labels + ["Air"]
  expect card_row(tab, "Air") == "Lasts 42 s"
  open_card(tab, "Mungo")
  expect tab.texts(css(".father-card dt")) == labels
}

test "a card says when the sea will come and go, and follows a delay even while paused" {
  set_time_limit(4m)
  tab = open_world()
  open_card(tab, "Kip")
  expect card_row(tab, "Sea") == "Reaches his door in 25 s, and stays 29 s"
  pass(tab, 30s)
  tab.press("p")
  open_card(tab, "Bram")
  expect card_row(tab, "Sea") == "Leaves his door in 27 s"
  tab.press("e")
  expect card_row(tab, "Sea") == "Leaves his door in 42 s"
}

// ## Tossing a worm

test "the button tosses Wade a worm, and his tag and card say that he's eating it" {
  set_time_limit(4m)
  tab = open_world()
  open_card(tab, "Wade")
  tab.click(toss)
  wait(50ms)
  expect tab.texts(css(".tag small")).find("Eating a worm") == 5 and tab.is_disabled(toss)
  expect tab.texts(css(".father-card header span")) == ["Eating a worm"]
  pass(tab, 2800ms)
  expect card_row(tab, "Belly") == "93% full" and not tab.is_disabled(toss)
  expect card_row(tab, "Low tide") == "0 s on air, 1 s on food, 0 s on defense"
}

test "three presses of W toss one worm, and leave a paused world paused" {
  set_time_limit(4m)
  tab = open_world()
  tab.press("p")
  open_card(tab, "Wade")
  before = card_row(tab, "Belly")
  expect not tab.is_disabled(toss)
  for _ in 0..3 { tab.press("w") }
  pass(tab, 2s)
  expect tab.is_disabled(toss) and is_paused(tab)
  expect card_row(tab, "Belly") == before

  // A second worm would have filled him.
  tab.press("p")
  pass(tab, 2900ms)
  expect card_row(tab, "Belly") == "93% full" and not tab.is_disabled(toss)

  // The button leaves the world paused too, and the keys still work once it's disabled.
  tab.press("p")
  tab.click(toss)
  expect tab.is_disabled(toss) and is_paused(tab)
  tab.press("p")
  wait(50ms)
  expect tab.texts(css(".father-card header span")) == ["Eating a worm"]
}

test "W tosses nothing with no father chosen, or to a door that's covered" {
  set_time_limit(4m)
  tab = open_world()
  open_card(tab, "Wade")
  tab.click("Close")
  tab.press("w")
  for name in ["Otto", "Kip", "Mungo", "Silas", "Wade", "Bram"] {
    open_card(tab, name)
    expect not tab.is_disabled(toss)
  }

  pass(tab, 30s)
  expect card_row(tab, "Sea") == "Leaves his door in 27 s" and tab.is_disabled(toss)
  tab.press("w")
  expect tab.count(css(".has-worm")) == 0
  pass(tab, 28s)
  expect not tab.is_disabled(toss)
}

test "in a window of any shape, the worm's button is a finger's size and needs no scrolling" {
  set_time_limit(4m)
  tab = open_with_wide_tags()
  open_card(tab, "Kip")

  // The table opens, a worm is tossed, and the table closes.
  for key in ["", "t", "w", "t"] {
    if key != "" { tab.press(key) }
    for (width, height) in window_shapes {
      tab.resize(width, height)
      wait(20ms)
      (card, button) = (tab.bounding_box(css(".father-card")), tab.bounding_box(toss))
      expect button.width >= 44.0 and button.height >= 44.0
      expect button.y >= card.y and button.y + button.height <= card.y + card.height
      expect not tab.overflows_horizontally(css(".father-card"))
    }
  }
}

test "in a window of any shape, the card ends above the worm at the highest door" {
  set_time_limit(4m)
  tab = open_world()
  tab.press("p")
  open_card(tab, "Silas")
  tab.press("w")

  // The top of his worm is at a height of 18, and the middle of the window is at 16.
  for (width, height) in window_shapes + [(375, 667), (1120, 700)] {
    tab.resize(width, height)
    wait(20ms)
    card = tab.bounding_box(css(".father-card"))
    expect card.y + card.height < F64(height) * 0.487
  }
}
