// What fingers do to the page. A place is in pixels from the window's top left.
import test_tabs { BoundingBox, BrowserTab, css, open_blank_tab, wait }

import ../app { pass }

with test_tabs

fn open_phone() -> BrowserTab {
  tab = open_blank_tab()
  tab.add_gpu()
  tab.add_touch_screen()
  tab.resize(390, 664)
  tab.set_gpu_drawing(false)
  tab.visit("/")
  wait(50ms)
  tab
}

// A step has to name an element that's in use, and measures from its corner.
fn frame_of(tab: BrowserTab) -> (Text, BoundingBox) {
  target = css(if tab.count(css("dialog")) > 0 { "dialog" } else { "body" })
  (target, tab.bounding_box(target))
}

fn land(tab: BrowserTab, x: F64, y: F64, finger: Int = 1) {
  (target, box) = frame_of(tab)
  tab.finger_down(target, x - box.x, y - box.y, finger: finger)
}

fn slide(tab: BrowserTab, x: F64, y: F64, finger: Int = 1) {
  (target, box) = frame_of(tab)
  tab.finger_move(target, x - box.x, y - box.y, finger: finger)
}

// These move and grow if the browser enlarges the page, which in a test lasts until the fingers
// lift.
fn title_and_toolbar(tab: BrowserTab) -> List<BoundingBox> {
  tab.bounding_boxes(css(".masthead, .toolbar"))
}

test "a pinch on Kip's card leaves the title and the toolbar where they were" {
  set_time_limit(4m)
  tab = open_phone()
  tab.tap("Kip")
  before = title_and_toolbar(tab)
  land(tab, 150.0, 230.0)
  land(tab, 230.0, 230.0, finger: 2)
  slide(tab, 100.0, 230.0)
  slide(tab, 280.0, 230.0, finger: 2)
  expect title_and_toolbar(tab) == before and tab.texts(css(".father-card h2")) == ["Kip"]
}

// The news of two hatchings is showing, and the world is paused with this much open over it.
fn open_with(controls: [Str]) -> BrowserTab {
  tab = open_phone()
  pass(tab, 33s)
  tab.press("p")
  for control in controls { tab.press_in(control, "enter") }
  expect tab.count(css(".toast")) == 2
  tab
}

const openings: List<List<Text>> = [[], ["Kip", "Tide table"], ["Help"]]

// The rows cross the title, the table, the card, the picture, the names, the news and the toolbar.
// The first column is outside the help.
test "no pinch enlarges the page, wherever it begins and whatever is open" {
  set_time_limit(8m)
  tab = open_with(openings[each(0..3)])
  before = title_and_toolbar(tab)
  for y in [630.0, 580.0, 545.0, 400.0, 160.0, 115.0, 50.0] {
    for x in [4.0, 130.0, 230.0] {
      land(tab, x, y)
      land(tab, x + 4.0, y + 8.0, finger: 2)
      slide(tab, x + 150.0, y + 8.0, finger: 2)
      expect title_and_toolbar(tab) == before
      for finger in [1, 2] { tab.finger_up(finger: finger) }
      tab.press("0")
    }
  }
}

test "one finger scrolls the card and the help, and so does the wheel" {
  set_time_limit(4m)
  (control, panel) = each(("Kip", ".father-card"), ("Help", "dialog"))
  tab = open_phone()
  tab.resize(390, 400)
  tab.tap(control)
  heading = css("{panel} h2")
  top = tab.bounding_box(heading).y
  land(tab, 150.0, 250.0)
  slide(tab, 150.0, 200.0)
  tab.finger_up()
  expect tab.bounding_box(heading).y < top
  tab.scroll_by(css(panel), 0.0, -100.0)
  expect tab.bounding_box(heading).y == top
}
