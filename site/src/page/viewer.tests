// What the page's tests share: the steps that a viewer takes, and the things that they read.
import test_tabs { BrowserTab, css, open_blank_tab, wait }

// ## Opening the page, and waiting

// The page has found its GPU and had its first frames by then.
pub const loading_time = 50ms

// At the usual size, the window shows the whole scene, with three pixels to each of the world's
// units. Nothing is drawn until a test asks, since that's slow.
pub fn open_world(width: Int = 672, height: Int = 420, is_touched: Bool = false) -> BrowserTab {
  tab = open_blank_tab()
  tab.add_gpu()
  if is_touched { tab.add_touch_screen() }
  tab.resize(width, height)
  tab.set_gpu_drawing(false)
  tab.visit("/")
  wait(loading_time)
  tab
}

pub fn open_desktop() -> BrowserTab { open_world(width: 1120, height: 700) }

pub fn open_phone() -> BrowserTab { open_world(width: 390, height: 664, is_touched: true) }

// Lets just this much time pass, and is quicker than `wait` because it has fewer frames. The last
// of it is at the usual rate, so that the world isn't left a slow frame behind.
pub fn pass(tab: BrowserTab, time: Duration) {
  slow_frame = 200ms
  tab.set_frame_rate(5)
  wait(time - slow_frame)
  tab.set_frame_rate(60)
  wait(slow_frame)
}

// ## The controls

// Whether one of the toolbar's buttons is pressed in. It has to say one way or the other.
pub fn is_on(tab: BrowserTab, button: Str) -> Bool {
  pressed = tab.attribute(button, "aria-pressed")
  expect pressed == "true" or pressed == "false"
  pressed == "true"
}

pub fn is_paused(tab: BrowserTab) -> Bool { is_on(tab, "Pause") }

// This goes by the keyboard, which reaches his name even if that's covered or out of view.
pub fn open_card(tab: BrowserTab, name: Str) { tab.press_in(name, "enter") }

// Holds the mouse's button down on the picture, at a place that's in pixels.
pub fn hold_mouse(tab: BrowserTab, x: F64, y: F64, time: Duration = 0s) {
  tab.point_at(css("canvas"), x, y)
  tab.pointer_down()
  wait(time)
  tab.pointer_up()
}

// ## What the page says

// What a father's tag says that he's doing.
pub fn activity_of(tab: BrowserTab, name: Str) -> Text {
  tab.texts(css(".tag[aria-label={name}] small")).join(", ")
}

pub fn is_anyone_hiding(tab: BrowserTab) -> Bool { tab.texts(css(".tag small")).has("Hiding") }

// The name on the card, or none if it's closed.
pub fn card_name(tab: BrowserTab) -> Text? {
  names = tab.texts(css(".father-card h2"))
  expect names.size == tab.count(css(".father-card")) <= 1
  names.first()
}

// A selector for what the open card has beside this label.
pub fn card_selector(tab: BrowserTab, label: Str) -> Text {
  row = tab.texts(css(".father-card dt")).find(label) else panic("the card has no such row")
  ".father-card dd:nth-of-type({row + 1})"
}

pub fn card_row(tab: BrowserTab, label: Str) -> Text {
  tab.texts(css(card_selector(tab, label))).join(", ")
}

// The rows of the tide table, which has to be open.
pub fn table_shown(tab: BrowserTab) -> List<Text> {
  tab.texts(css(".tide-table td")).chunks(7).list().map(row => row.join(" "))
}

// Opens the tide table just to read its rows, which any mud that's moved at a door changes.
pub fn tides_shown(tab: BrowserTab) -> List<Text> {
  tab.press("t")
  rows = table_shown(tab)
  tab.press("t")
  rows
}

// ## Laying out the page

// The news of two hatchings is showing, and the world is paused with this much open over it.
pub fn open_with_news(controls: [Str]) -> BrowserTab {
  tab = open_phone()
  pass(tab, 33s)
  tab.press("p")
  for control in controls { tab.press_in(control, "enter") }
  expect tab.count(css(".toast")) == 2
  tab
}

pub const window_shapes: List<(Int, Int)> = [
  (320, 568), (360, 740), (768, 1024), (568, 320), (667, 375), (844, 390), (900, 500), (1024, 600),
  (1366, 650), (1440, 790),
]

// Kip is defending his doorway and Mungo is leaping for a mate, which make the two widest tags.
pub fn open_with_wide_tags() -> BrowserTab {
  tab = open_world()
  pass(tab, 11s)
  tab.press("p")
  expect activity_of(tab, "Kip") == "Defending the doorway"
  expect activity_of(tab, "Mungo") == "Leaping for a mate"
  tab
}
