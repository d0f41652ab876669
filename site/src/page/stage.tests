// What fingers, the mouse and the view's keys do to the page. A place is in pixels from the
// window's top left.
import test_tabs { BoundingBox, BrowserTab, css, wait }

import ./viewer {
  card_name, is_anyone_hiding, is_on, is_paused, open_phone, open_with_news, open_world,
  tides_shown,
}

with test_tabs

// A step has to name an element that's in use, and measures from its corner.
fn frame_of(tab: BrowserTab) -> (Text, BoundingBox) {
  target = css(if tab.count(css("dialog")) > 0 { "dialog" } else { "body" })
  (target, tab.bounding_box(target))
}

fn land(tab: BrowserTab, x: F64, y: F64, finger: Int = 1) {
  (target, box) = frame_of(tab)
  tab.finger_down(target, x - box.x, y - box.y, finger: finger)
}

fn slide(tab: BrowserTab, x: F64, y: F64, finger: Int = 1) {
  (target, box) = frame_of(tab)
  tab.finger_move(target, x - box.x, y - box.y, finger: finger)
}

fn lift_both(tab: BrowserTab) {
  for finger in [1, 2] { tab.finger_up(finger: finger) }
}

// These move and grow if the browser enlarges the page, which in a test lasts until the fingers
// lift.
fn title_and_toolbar(tab: BrowserTab) -> List<BoundingBox> {
  tab.bounding_boxes(css(".masthead, .toolbar"))
}

// ## The page's size

test "a pinch on Kip's card leaves the title and the toolbar where they were" {
  set_time_limit(4m)
  tab = open_phone()
  tab.tap("Kip")
  before = title_and_toolbar(tab)
  land(tab, 150.0, 230.0)
  land(tab, 230.0, 230.0, finger: 2)
  slide(tab, 100.0, 230.0)
  slide(tab, 280.0, 230.0, finger: 2)
  expect title_and_toolbar(tab) == before and card_name(tab) == "Kip"
}

const openings: List<List<Text>> = [[], ["Kip", "Tide table"], ["Help"]]

// The rows cross the title, the table, the card, the picture, the names, the news and the toolbar.
// The first column is outside the help.
test "no pinch enlarges the page, wherever it begins and whatever is open" {
  set_time_limit(8m)
  tab = open_with_news(openings[each(0..3)])
  before = title_and_toolbar(tab)
  for y in [630.0, 580.0, 545.0, 400.0, 160.0, 115.0, 50.0] {
    for x in [4.0, 130.0, 230.0] {
      land(tab, x, y)
      land(tab, x + 4.0, y + 8.0, finger: 2)
      slide(tab, x + 150.0, y + 8.0, finger: 2)
      expect title_and_toolbar(tab) == before
      lift_both(tab)
      tab.press("0")
    }
  }
}

test "one finger scrolls the card and the help, and so does the wheel" {
  set_time_limit(4m)
  (control, panel) = each(("Kip", ".father-card"), ("Help", "dialog"))
  tab = open_phone()
  tab.resize(390, 400)
  tab.tap(control)
  heading = css("{panel} h2")
  top = tab.bounding_box(heading).y
  land(tab, 150.0, 250.0)
  slide(tab, 150.0, 200.0)
  tab.finger_up()
  expect tab.bounding_box(heading).y < top
  tab.scroll_by(css(panel), 0.0, -100.0)
  expect tab.bounding_box(heading).y == top
}

// ## Pinching the view

// How many times closer the view is than it began, by the distance between two names.
fn closeness(tab: BrowserTab) -> F64 {
  (kip, mungo) = (tab.bounding_box("Kip"), tab.bounding_box("Mungo"))
  apart = mungo.x + mungo.width / 2.0 - kip.x - kip.width / 2.0
  (apart / (29.0 * 664.0 / 190.0)).round_to(1)
}

test "a pinch on Kip's name and his burrow zooms, and neither digs nor startles" {
  set_time_limit(4m)
  tab = open_phone()
  tab.tap(each("Dig", "Startle"))
  land(tab, 110.0, 550.0)
  land(tab, 110.0, 470.0, finger: 2)
  for spread in [10.0, 20.0, 30.0, 40.0] {
    wait(250ms)
    slide(tab, 110.0, 550.0 + spread)
    slide(tab, 110.0, 470.0 - spread, finger: 2)
  }

  lift_both(tab)
  wait(100ms)
  expect tides_shown(tab)[5] == "6 (neap) 29 30 21 22 – –"
  expect closeness(tab) == 2.0 and card_name(tab) is none
  expect not is_anyone_hiding(tab)
}

test "a pinch whose second finger is a tenth of a second late leaves the mud and a pause alone" {
  set_time_limit(4m)
  tab = open_phone()
  for control in [each("Dig", "Pile mud"), "Pause"] { tab.tap(control) }
  before = tides_shown(tab)
  land(tab, 110.0, 520.0)
  wait(100ms)
  land(tab, 110.0, 440.0, finger: 2)
  slide(tab, 110.0, 560.0)
  slide(tab, 110.0, 400.0, finger: 2)
  lift_both(tab)
  wait(500ms)
  expect is_paused(tab) and tides_shown(tab) == before and closeness(tab) == 2.0
}

test "the wheel zooms as much over Kip's name as over his burrow" {
  set_time_limit(4m)
  tab = open_phone()
  tab.resize(1120, 700)
  wait(50ms)
  zoomed = [css("canvas"), "Kip"].map(target => {
    tab.press("0")
    tab.scroll_by(target, 0.0, -200.0)
    closeness(tab)
  })

  tab.press("0")
  expect zoomed[1] == zoomed[0] > closeness(tab)
}

// Each finger lands on the picture or a name. Alone, with Startle chosen, the first would startle
// or open a card, and the second would open one.
const landings: List<((F64, F64), (F64, F64))> = [
  ((200.0, 350.0), (130.0, 470.0)),
  ((200.0, 350.0), (235.0, 550.0)),
  ((135.0, 550.0), (130.0, 470.0)),
  ((135.0, 550.0), (235.0, 550.0)),
]

// Any use of a tool would end the pause.
test "fingers that land together change only the view, with any tool, however they go on" {
  set_time_limit(8m)
  tab = open_phone()
  for control in [each("Startle", "Pile mud", "Dig"), "Pause"] { tab.tap(control) }
  before = tides_shown(tab)
  for ((x, y), (other_x, other_y)) in landings {
    for gap in [0ms, 199ms] {
      for (does_spread, first_up) in [(true, 1), (true, 2), (false, 1), (false, 2)] {
        land(tab, x, y)
        wait(gap)
        land(tab, other_x, other_y, finger: 2)
        if does_spread {
          slide(tab, 2.0 * x - other_x, 2.0 * y - other_y)
          expect closeness(tab) == 2.0
          slide(tab, x, y)
        }

        // The finger that's left stays for longer than a second finger is waited for.
        tab.finger_up(finger: first_up)
        wait(250ms)
        tab.finger_up(finger: 3 - first_up)
        expect is_paused(tab) and card_name(tab) is none
      }
    }
  }

  expect tides_shown(tab) == before
}

test "two fingers move the view together, on the picture or the names" {
  set_time_limit(4m)
  tab = open_paused_to_dig()
  (before, y) = (tab.bounding_box("Kip").x, each(470.0, 550.0))
  land(tab, 135.0, y)
  land(tab, 235.0, y, finger: 2)
  slide(tab, 275.0, y, finger: 2)
  slide(tab, 175.0, y)
  expect (tab.bounding_box("Kip").x - before - 40.0).abs() < 1.0 and is_paused(tab)
}

test "Dig can still be tapped once a pinch has brought Kip's name down to it" {
  set_time_limit(4m)
  tab = open_phone()
  land(tab, 135.0, 470.0)
  land(tab, 135.0, 510.0, finger: 2)
  slide(tab, 135.0, 550.0, finger: 2)
  lift_both(tab)
  expect tab.bounding_box("Kip").overlaps(tab.bounding_box("Dig"))
  tab.tap("Dig")
  expect is_on(tab, "Dig")
}

// Pointing at a button fails if something else lies over that point.
test "all of the toolbar stays in reach as a pinch carries the names across it" {
  set_time_limit(4m)
  tab = open_phone()
  land(tab, 135.0, 470.0)
  land(tab, 135.0, 510.0, finger: 2)
  for y in 520..=600 by 10 {
    slide(tab, 135.0, F64(y), finger: 2)
    for box in tab.bounding_boxes(css(".toolbar button")) {
      bar = tab.bounding_box(css(".toolbar"))
      tab.point_at(css(".toolbar"), box.x + box.width / 2.0 - bar.x, bar.height / 2.0)
    }
  }

  expect tab.bounding_box("Kip").y > 654.0
}

// ## One finger

fn open_paused_to_dig() -> BrowserTab {
  tab = open_phone()
  for key in ["d", "p"] { tab.press(key) }
  tab
}

// The seconds for which tide 6 will cover Kip's door. It's 21 until the mud there is moved.
fn neap_at_kips(tab: BrowserTab) -> Int {
  tides_shown(tab)[5].split(' ').list()[4].to_int() else panic("a dash")
}

test "a finger that's held for a second digs, and so does a tap, and each ends a pause" {
  set_time_limit(4m)
  (time, more_than) = each((1s, 28), (100ms, 21))
  tab = open_paused_to_dig()
  land(tab, 110.0, 470.0)
  wait(time)
  tab.finger_up()
  expect not is_paused(tab) and neap_at_kips(tab) > more_than
}

test "a finger is at work within a fifth of a second, and a later one stops it but undoes nothing" {
  set_time_limit(4m)
  tab = open_paused_to_dig()
  land(tab, 110.0, 470.0)
  wait(201ms)
  dug = neap_at_kips(tab)
  expect dug > 21 and not is_paused(tab)
  land(tab, 135.0, 550.0, finger: 2)
  slide(tab, 160.0, 630.0, finger: 2)
  wait(300ms)
  lift_both(tab)
  expect neap_at_kips(tab) == dug and closeness(tab) == 2.0
}

test "one finger on a name opens his card if it taps, and never works a tool or moves the view" {
  set_time_limit(4m)
  tab = open_phone()
  for key in [each("d", "s"), "p"] { tab.press(key) }
  before = (tides_shown(tab), tab.bounding_box("Kip"))
  land(tab, 110.0, 550.0)
  slide(tab, 160.0, 470.0)
  wait(500ms)
  tab.finger_up()
  expect card_name(tab) is none
  tab.tap("Kip")
  wait(500ms)
  expect card_name(tab) == "Kip" and is_paused(tab)
  expect (tides_shown(tab), tab.bounding_box("Kip")) == before
}

test "a mouse digs at once, and a press on a name that's let go elsewhere opens no card" {
  set_time_limit(4m)
  tab = open_paused_to_dig()
  tab.hover("Kip")
  tab.pointer_down()
  tab.point_at(css("canvas"), 110.0, 470.0)
  tab.pointer_up()
  expect is_paused(tab) and card_name(tab) is none
  tab.pointer_down()
  expect not is_paused(tab)
  wait(100ms)
  expect neap_at_kips(tab) > 21
}

test "a finger's wait costs it no work, however long it stays" {
  set_time_limit(4m)
  time = each(50ms, 150ms, 250ms, 1s)
  (by_finger, by_mouse) = (open_paused_to_dig(), open_paused_to_dig())
  by_mouse.point_at(css("canvas"), 110.0, 470.0)
  by_mouse.pointer_down()
  land(by_finger, 110.0, 470.0)
  wait(time)
  by_mouse.pointer_up()
  by_finger.finger_up()

  // The finger does one tick more, which may make a second's difference once it's rounded.
  expect 0 <= neap_at_kips(by_finger) - neap_at_kips(by_mouse) <= 1
}

test "a touch that's interrupted while it waits does nothing, and the next waits its whole time" {
  set_time_limit(4m)
  tab = open_paused_to_dig()
  for _ in 0..2 {
    land(tab, 110.0, 470.0)
    wait(150ms)
    tab.cancel_touch()
  }

  wait(500ms)
  expect is_paused(tab) and neap_at_kips(tab) == 21
}

// ## The mouse's buttons

test "a right click startles nobody" {
  set_time_limit(4m)
  tab = open_world()
  tab.right_click(css("canvas"))
  wait(100ms)
  expect not is_anyone_hiding(tab)
  tab.click(css("canvas"))
  wait(100ms)
  expect is_anyone_hiding(tab)
}

// Any use of a tool wakes a paused world.
test "each tool answers to the main button, and not to the menu's" {
  set_time_limit(4m)
  tab = open_world()
  for tool in ["Pile mud", "Dig", "Startle"] {
    tab.click(tool)
    tab.click("Pause")
    tab.right_click(css("canvas"))
    expect is_paused(tab)
    tab.click(css("canvas"))
    expect not is_paused(tab)
  }
}

// ## The view's keys

test "the arrow keys still move the view after a button has been clicked" {
  set_time_limit(4m)
  tab = open_world()
  tab.press("+")
  tab.click("Pause")
  before = tab.bounding_box("Kip").x
  tab.press("left")
  expect (tab.bounding_box("Kip").x - before - 67.2).abs() < 1.0
}

// Where Kip's tag is after each of the view's keys in turn.
fn steer_from(tab: BrowserTab, control: Str?) -> List<(F64, F64)> {
  ["+", "left", "up", "right", "down", "-", "0"].map(key => {
    if control is some(label) { tab.press_in(label, key) } else { tab.press(key) }
    box = tab.bounding_box("Kip")
    (box.x.round(), box.y.round())
  })
}

test "each of the view's keys does the same, wherever the focus is" {
  set_time_limit(4m)
  tab = open_world()
  tab.press("p")
  unfocused = steer_from(tab, none)
  for k in 1..6 { expect unfocused[k] != unfocused[k - 1] }
  tab.click("Kip")
  for control in ["Startle", "Dig", "Delay the ebb", "Pause", "Help", "Bram", "Kip", "Close"] {
    expect steer_from(tab, control) == unfocused
  }
}
