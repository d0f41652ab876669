// The tide table as it's shown. tide_rows.tests has the times and the marks in more detail.
import test_tabs { BrowserTab, css, wait }

import ../life/world { at_start_of_tide }
import ./viewer { card_row, hold_mouse, is_on, is_paused, open_card, open_world, pass, table_shown }

with test_tabs

fn marked_in(tab: BrowserTab, row: Int) -> Int {
  tab.count(css(".tide-table tbody tr:nth-child({row}) .unexpected"))
}

// Hurries the page through about this many ticks, at 48 to a frame.
fn hurry_through(tab: BrowserTab, ticks: Int) {
  tab.set_frame_rate(5)
  tab.press("h")
  wait(200ms * ticks.ceil_div(48))
  tab.press("h")
  tab.set_frame_rate(60)
}

test "the tide table opens and closes, marks the springs, and follows a delay while paused" {
  set_time_limit(4m)
  tab = open_world()
  tab.press("p")
  expect tab.count(css(".tide-table")) == 0
  tab.click("Tide table")
  expect tab.texts(css(".tide-table th"))
    == ["Tide", "Bram", "Otto", "Kip", "Mungo", "Silas", "Wade"]
  morning = table_shown(tab)
  expect morning == [
    "1 34 34 29 30 25 26",
    "2 (spring) 56 57 52 53 48 49",
    "3 (spring) 52 52 47 48 43 44",
    "4 39 40 35 35 30 31",
    "5 35 35 29 29 23 24",
    "6 (neap) 29 30 21 22 – –",
    "7 (neap) 20 21 9 10 – –",
    "8 33 33 27 28 22 23",
  ]

  expect List.filled_by(8, k => marked_in(tab, k + 1)) == [0, 6, 6, 0, 0, 0, 0, 0]
  tab.click("Delay the ebb")
  expect table_shown(tab)[0] == "1 49 49 44 45 40 41" and table_shown(tab)[1..] == morning[1..]
  expect marked_in(tab, 1) == 6
  tab.press("t")
  expect tab.count(css(".tide-table")) == 0 and not is_on(tab, "Tide table")
  tab.press("t")
  expect tab.count(css(".tide-table")) == 1 and is_paused(tab)
  tab.click("Tide table")
  expect tab.count(css(".tide-table")) == 0
}

test "a delay marks the doors that are covered, and the marks stay as their times run down" {
  set_time_limit(4m)
  tab = open_world()
  tab.press("t")
  pass(tab, 40s)
  expect marked_in(tab, 1) == 0
  tab.press("e")
  expect marked_in(tab, 1) == 6
  pass(tab, 24950ms)
  expect table_shown(tab)[0] == "1 7 7 4 5 2 3" and marked_in(tab, 1) == 6
}

test "in a neap the table shows a door that's missed, until it's dug" {
  set_time_limit(16m)
  tab = open_world()
  tab.press("t")
  hurry_through(tab, at_start_of_tide(7).ticks + 60)
  open_card(tab, "Wade")
  expect tab.texts(css(".tide")) == ["Tide 7 (neap): low water"]
  expect tab.texts(css(".tide-table td:first-child")).join(", ")
    == "7 (neap), 8, 9, 10 (spring), 11 (spring), 12, 13, 14 (neap)"
  expect table_shown(tab)[0] == "7 (neap) 20 21 9 10 – –"
  expect card_row(tab, "Sea") == "Won't reach his door until tide 8"

  tab.press("d")
  for _ in 0..2 {
    tab.press("u")
    wait(500ms)
  }

  expect tab.texts(css(".tide-table td"))[6] != "–" and card_row(tab, "Sea").starts_with("Reaches")
}

test "a colony whose table and cards are open ends just as one that nobody looks at" {
  set_time_limit(32m)
  twin = at_start_of_tide(25)
  tab = open_world()
  tab.press("t")
  for father in twin.fathers {
    open_card(tab, father.name)
    hurry_through(tab, twin.ticks / 6)
  }

  // The page is a few seconds ahead of its twin, at a low water when nothing hatches or dies.
  (hatched, lost) =
    (twin.fathers.sum(one => one.nest.hatched), twin.fathers.sum(one => one.nest.lost))
  expect tab.texts(css(".masthead p"))
    == ["Tide 25: low water", "{hatched.with_commas()} hatched, {lost} lost"]
  expect tab.texts(css(".tally")) == ["2,285 hatched, 129 lost"]
}

test "in a window of 1120 by 700 the table is above the highest door, and the tools work under it" {
  set_time_limit(4m)
  tab = open_world()
  tab.resize(1120, 700)
  for key in ["t", "p"] { tab.press(key) }
  open_card(tab, "Kip")

  // Mud can be piled to a height of 34, and every nursery is below its door.
  table = tab.bounding_box(css(".tide-table"))
  expect table.y + table.height < (86.0 - 34.0) * 5.0
  expect not table.overlaps(tab.bounding_box(css(".father-card")))
  hold_mouse(tab, table.x + 100.0, table.y + 100.0)
  expect not is_paused(tab)
}
