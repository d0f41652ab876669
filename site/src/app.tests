import test_tabs { BrowserTab, css, open_blank_tab, open_tab, wait }

with test_tabs

// At this size, the window shows the whole scene, with three pixels to each of the world's units.
fn open_world() -> BrowserTab {
  tab = open_blank_tab()
  tab.add_gpu()
  tab.resize(672, 420)
  tab.set_gpu_drawing(false)
  tab.visit("/")
  wait(50ms)
  tab
}

// Lets time pass without drawing.
fn skip(tab: BrowserTab, time: Duration) {
  tab.set_frame_rate(5)
  wait(time)
  tab.set_frame_rate(60)
  wait(200ms)
}

fn draw(tab: BrowserTab) {
  tab.set_gpu_drawing(true)
  wait(35ms)
}

data Seen { r: Int, g: Int, b: Int }

// The color that's drawn at a place in the world.
fn look(tab: BrowserTab, x: F32, y: F32) -> Seen {
  color = tab.color_at(css("canvas"), F64(x) * 3.0, (F64(y) + 86.0) * 3.0)
  Seen { r: color.r, g: color.g, b: color.b }
}

fn Seen.is_mud(self) -> Bool { @r > @g and @r > @b + 10 and 70 < @r < 200 }

fn Seen.is_sea(self) -> Bool { @g > @r + 25 and @b > @r + 15 }

test "the sun rises over brown mud and blue clay, and then the sea covers the flats" {
  set_time_limit(2m)
  tab = open_world()
  draw(tab)
  expect look(tab, 64, -63.5) == Seen { r: 255, g: 255, b: 255 }
  expect look(tab, 12, 8).is_mud() and look(tab, 104, -15).is_mud()
  clay = look(tab, 12, 46)
  expect clay.b > clay.r + 10 and clay.b < 90

  tab.set_gpu_drawing(false)
  skip(tab, 40s)
  draw(tab)
  expect look(tab, 104, -20).is_sea() and look(tab, 104, -32).is_sea()
  expect look(tab, 12, 8).is_mud()
}

test "a browser with no GPU is told why there's nothing to see" {
  tab = open_tab("/")
  wait(100ms)
  expect tab.is_visible("This page needs WebGPU.")
}
