// What fingers do to the page. A place is in pixels from the window's top left.
import test_tabs { BoundingBox, BrowserTab, css, open_blank_tab, wait }

with test_tabs

const window = css("body")

fn open_phone() -> BrowserTab {
  tab = open_blank_tab()
  tab.add_gpu()
  tab.add_touch_screen()
  tab.resize(390, 664)
  tab.set_gpu_drawing(false)
  tab.visit("/")
  wait(50ms)
  tab
}

// These move and grow if the browser enlarges the page, which in a test lasts until the fingers
// lift.
fn title_and_toolbar(tab: BrowserTab) -> List<BoundingBox> {
  tab.bounding_boxes(css(".masthead, .toolbar"))
}

test "a pinch on Kip's card leaves the title and the toolbar where they were" {
  set_time_limit(4m)
  tab = open_phone()
  tab.tap("Kip")
  before = title_and_toolbar(tab)
  tab.finger_down(window, 150.0, 230.0)
  tab.finger_down(window, 230.0, 230.0, finger: 2)
  tab.finger_move(window, 100.0, 230.0)
  tab.finger_move(window, 280.0, 230.0, finger: 2)
  expect title_and_toolbar(tab) == before and tab.texts(css(".father-card h2")) == ["Kip"]
}
