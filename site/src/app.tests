// The page as a whole. Each of its parts has its own tests beside it, in page/ and paint/.
import test_tabs { becomes_true, css, open_tab, wait }

import ./page/viewer {
  activity_of, card_name, card_row, hold_mouse, is_paused, open_card, open_desktop,
  open_with_wide_tags, open_world, pass, table_shown, window_shapes,
}

with test_tabs

test "a browser with no GPU is told why there's nothing to see" {
  tab = open_tab("/")
  wait(100ms)
  expect tab.is_visible("This page needs WebGPU.")
}

test "the tags, the card and the tally say what's happening" {
  set_time_limit(4m)
  tab = open_world()
  tab.resize(1120, 700)
  pass(tab, 2200ms)
  tab.click("Pause")
  expect tab.texts(css(".tag strong")) == ["Bram", "Otto", "Kip", "Mungo", "Silas", "Wade"]
  expect ["Mungo", "Silas", "Wade"].map(name => activity_of(tab, name))
    == ["Leaping for a mate", "Carrying air", "Feeding"]
  expect tab.texts(css(".masthead p")) == ["Tide 1: low water", "0 hatched, 0 lost"]

  // Silas's tag is under his bend, and a tap on his nursery opens his card.
  tag = tab.bounding_box("Silas")
  expect (tag.x + tag.width / 2.0 - 153.2 * 5.0).abs() < 2.0
  hold_mouse(tab, 800.0, 520.0)
  expect card_name(tab) == "Silas"
  expect tab.texts(css(".father-card dd")) == [
    "52 eggs, growing eyes",
    "1.8 mouthfuls, and he expects to need 2.7",
    "68% full",
    "2 s on air, 0 s on food, 0 s on defense",
    "Shut in for 29 s, 29 s, 29 s, 29 s",
    "2 carried, 0.2 used, 0.0 released",
    "Reaches his door in 24 s, and stays 25 s",
    "Lasts 23 s",
  ]

  tab.click("Close")
  tab.click("Pause")
  pass(tab, 30s)
  expect card_name(tab) is none
  expect tab.is_visible("Wade's 48 eggs have hatched.")
  expect tab.texts(css(".masthead p")) == ["Tide 1: coming in", "104 hatched, 0 lost"]
}

test "the example in README.md goes as it says" {
  set_time_limit(4m)
  tab = open_desktop()
  wait(each(0s, 3s))
  for key in ["p", "t"] { tab.press(key) }
  expect table_shown(tab)[5] == "6 (neap) 29 30 21 22 – –"
  tab.click("Kip")
  expect card_row(tab, "Brood") == "56 eggs, ready to hatch"
  for key in ["d", "u"] { tab.press(key) }
  wait(500ms)
  expect not is_paused(tab) and table_shown(tab)[5] == "6 (neap) 29 28 29 20 – –"
  tab.set_frame_rate(5)
  expect becomes_true(30s, () => tab.is_visible("Kip's 56 eggs have hatched."))
}

// ## Windows of every shape

test "on a phone the controls fit, and keys alone can find a father and startle him" {
  set_time_limit(4m)
  tab = open_world()
  tab.resize(360, 740)
  tab.press("e")
  wait(50ms)
  bar = tab.bounding_box(css(".toolbar"))
  expect bar.x >= 0.0 and bar.x + bar.width <= 360.0
  expect tab.bounding_box("Wade").x > 360.0
  open_card(tab, "Wade")
  expect 100.0 < tab.bounding_box("Wade").x < 260.0
  tab.press("u")
  wait(100ms)
  expect tab.texts(css(".father-card header span")) == ["Hiding"]
  before = tab.bounding_box("Wade").x
  tab.press("left")
  expect (tab.bounding_box("Wade").x - before - 36.0).abs() < 1.0
}

test "in a window of any shape, no text falls off the bottom or overlaps other text" {
  set_time_limit(4m)
  tab = open_with_wide_tags()
  for (width, height) in window_shapes {
    tab.resize(width, height)
    wait(50ms)
    boxes = tab.bounding_boxes(css(".masthead, .toolbar, .hint, .tag"))
    expect boxes.size == 9
    for k, box in boxes {
      expect box.y >= 0.0 and box.y + box.height <= F64(height)
      for other in boxes[..k] { expect not box.overlaps(other) }
    }
  }
}

// The heading is at its longest in a spring tide that's held.
test "in a window of any shape, the table, the card, the heading and the toolbar fit and stay apart" {
  set_time_limit(4m)
  tab = open_world()
  pass(tab, 100s)
  for _ in 0..3 { tab.press("e") }
  pass(tab, 47s)
  tab.press("p")
  expect tab.texts(css(".tide")) == ["Tide 2 (spring): the ebb is held back"]
  open_card(tab, "Kip")
  for panels in [3, 4] {
    for (width, height) in window_shapes + [(390, 844), (930, 700), (1120, 700)] {
      tab.resize(width, height)
      wait(20ms)
      boxes = tab.bounding_boxes(css(".masthead, .toolbar, .tide-table, .father-card"))
      expect boxes.size == panels
      for k, box in boxes {
        expect box.x >= 0.0 and box.x + box.width <= F64(width)
        expect box.y >= 0.0 and box.y + box.height <= F64(height)
        for other in boxes[..k] { expect not box.overlaps(other) }
      }

      if panels == 4 {
        expect not tab.overflows_horizontally(css(".tide-table div"))
      }
    }

    tab.press("t")
  }
}
