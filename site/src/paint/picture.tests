// What's drawn, as it's read back from a software GPU.
import test_tabs { BrowserTab, css, wait }

import ../life/colony { mungo, silas, wade }
import ../life/pose { Pose }
import ../life/shore
import ../page/viewer { activity_of, hold_mouse, is_on, open_card, open_world, pass }

with test_tabs

// ## Drawing and looking

// Two frames are enough for a picture.
const drawing_time = 35ms

// The world begins at the page's first frame, so it's this old by the time that the page is open.
const age_on_opening = 25ms

fn draw_now(tab: BrowserTab) {
  tab.set_gpu_drawing(true)
  wait(drawing_time)
  tab.set_gpu_drawing(false)
}

// Draws the moment that's just this long from now.
fn draw_after(tab: BrowserTab, time: Duration) {
  pass(tab, time - drawing_time)
  draw_now(tab)
}

// Opens the page and draws the first moment that passes a test. Returns the tab, and a twin of its
// world that's right to a tick or two.
fn open_when(is_reached: fn(World) -> Bool) -> (BrowserTab, World) {
  var twin = World.new()
  while not is_reached(twin) {
    expect twin.ticks < 20_000
    twin.step()
  }

  tab = open_world()
  draw_after(tab, Duration.from_ms(twin.ticks * 1000 / 60) - age_on_opening)
  (tab, twin)
}

// Holds the tool at a place in the world.
fn hold(tab: BrowserTab, x: F64, y: F64, time: Duration) {
  hold_mouse(tab, x * 3.0, (y + 86.0) * 3.0, time: time)
}

data Seen { r: Int, g: Int, b: Int }

fn Seen.is_mud(self) -> Bool { @r > @g and @r > @b + 10 and 70 < @r < 200 }

fn Seen.is_sea(self) -> Bool { @g > @r + 25 and @b > @r + 15 }

fn Seen.is_silver(self) -> Bool { @b >= @r and @r > 170 and @b > 195 }

fn Seen.is_burrow_water(self) -> Bool { @g > @r + 20 and @b > @r + 20 and @g < 140 }

fn Seen.is_tan(self) -> Bool { @r > 160 and @r > @g > @b + 40 }

fn Seen.is_crust(self) -> Bool { @r > @g + 20 and @r > @b + 35 and @g < 110 and @r < 150 }

fn Seen.is_pink(self) -> Bool { @r > 190 and @r > @g + 70 and @b > @g + 20 }

// The color that's drawn at a place in the world.
fn look(tab: BrowserTab, x: F32, y: F32) -> Seen {
  color = tab.color_at(css("canvas"), F64(x) * 3.0, (F64(y) + 86.0) * 3.0)
  Seen { r: color.r, g: color.g, b: color.b }
}

// Whether any pixel within a unit of this place passes a test.
fn is_near(tab: BrowserTab, x: F32, y: F32, matches: fn(Seen) -> Bool) -> Bool {
  for k in 0..25 {
    if matches(look(tab, x + F32(k % 5 - 2) * 0.4, y + F32(k / 5 - 2) * 0.4)) { return true }
  }

  false
}

// ## The sky, the sea and the mud

test "the sun rises over brown mud and blue clay, and then the sea covers the flats" {
  set_time_limit(4m)
  tab = open_world()
  draw_now(tab)
  expect look(tab, 64, -63.5) == Seen { r: 255, g: 255, b: 255 }
  expect look(tab, 12, 8).is_mud() and look(tab, 104, -17).is_mud()
  clay = look(tab, 12, 46)
  expect clay.b > clay.r + 10 and clay.b < 90
  egret = passersby.egrets(Light.new(4, 0, 0.3))[3].from
  expect is_near(tab, egret.x + 1, egret.y, seen => seen.r > 230 and seen.g > 215)
  expect is_near(tab, 204, -66, seen => seen.g > seen.r + 20 and seen.g > seen.b + 15)

  draw_after(tab, 40s)
  expect look(tab, 104, -20).is_sea() and look(tab, 104, -32).is_sea()
  expect look(tab, 12, 8).is_mud()
}

test "at night the sky is dark, the nurseries still shine, and there are fireflies and a shoal" {
  set_time_limit(4m)
  (tab, twin) = open_when(world => world.ticks == 218 * 60)
  sky = look(tab, 150, -72)
  expect sky.b > sky.g and sky.r + sky.g + sky.b < 300
  expect is_near(tab, 73.4, 19, seen => seen.is_silver())

  light = Light.new(twin.ticks, twin.tide.level(), 0.3)
  firefly = passersby.fireflies(light).max_by(one => one.at.y) else panic("no fireflies")
  expect is_near(tab, firefly.at.x, firefly.at.y, seen => seen.g > 140 and seen.g > seen.b + 40)
  fish = passersby.shoal(twin.flats, light).max_by(one => one.opacity) else panic("no shoal")
  expect is_near(tab, fish.at.x, fish.at.y, seen => seen.r > 90 and seen.b > 140)
}

// Whether a row of dashes is drawn at this height. Each is four units from the next.
fn has_dashes_at(tab: BrowserTab, height: F32) -> Bool {
  [10, 50, 70, 170, 218].all(
    x => look(tab, F32(x), -height).b > look(tab, F32(x + 2), -height).b + 15
  )
}

test "a dashed line marks this high water, and then the next once the sea is going out" {
  set_time_limit(4m)
  tab = open_world()
  draw_now(tab)
  expect has_dashes_at(tab, 28.2) and not has_dashes_at(tab, 31.9)
  pass(tab, 70s)
  draw_now(tab)
  expect has_dashes_at(tab, 31.9) and not has_dashes_at(tab, 28.2)
}

test "piling raises the cut face where it's held, and digging lowers it" {
  set_time_limit(4m)
  tab = open_world()
  tab.click("Pile mud")
  hold(tab, 73.0, -10.0, 1s)
  tab.press("d")
  hold(tab, 161.0, -10.0, 1s)
  expect is_on(tab, "Dig")
  draw_now(tab)

  // These were at heights of 8 and 14.
  expect look(tab, 73, -12).is_crust() and not look(tab, 73, -24).is_crust()
  expect not look(tab, 158, -10).is_crust() and look(tab, 158, -1).is_crust()
}

test "when the GPU is lost and comes back, the world goes on from where it was" {
  set_time_limit(4m)
  tab = open_world()
  pass(tab, 34s)
  tab.lose_gpu(missing_for: 3s)
  wait(6s)
  draw_now(tab)
  expect tab.texts(css(".tally")) == ["104 hatched, 0 lost"]
  expect look(tab, 104, -24).is_sea()
}

// ## The nurseries

// The domes are at (44.4, 19.5) for Bram, (102.4, 19.5) for Kip, (131.4, 16.5) for Mungo and
// (160.4, 18.5) for Silas.
test "the cutaway shows tunnels, pockets as deep as their air, eggs by their age, and beads" {
  set_time_limit(4m)
  tab = open_world()
  draw_after(tab, 1s)
  expect look(tab, 124.2, 34.2).is_burrow_water() and not look(tab, 124.2, 28).is_burrow_water()

  // Kip has five mouthfuls, and Silas has one.
  expect look(tab, 102.4, 22.5).is_silver() and look(tab, 160.4, 21.5).is_burrow_water()

  // Bram's eggs are yellow, Kip's are coral, and Mungo has none.
  expect is_near(tab, 44.4, 13.5, seen => seen.r > 220 and seen.g > 175 and seen.b < 90)
  expect is_near(tab, 102.4, 13.5, seen => seen.r > 220 and seen.g < 135 and seen.b < 100)
  expect not is_near(tab, 131.4, 10.5, seen => seen.r > seen.b)

  // Mungo has two silver beads, and the last of Silas's three is an amber ring.
  expect look(tab, 130.2, 5.9).is_silver() and look(tab, 132.6, 5.9).is_silver()
  expect is_near(tab, 162.7, 7.9, seen => seen.r > 200 and seen.b < 90)
  expect not look(tab, 162.7, 7.9).is_silver()
}

test "a pocket dims while the sea is over its door" {
  set_time_limit(4m)
  tab = open_world()
  draw_after(tab, 20s)
  before = look(tab, 73.4, 19)
  draw_after(tab, 36s)
  after = look(tab, 73.4, 19)
  expect before.is_silver() and after.b < before.b - 60 and not after.is_burrow_water()
}

test "two fingers zoom in on a nursery" {
  set_time_limit(4m)
  tab = open_world()
  pass(tab, 1s)
  tab.finger_down(css("canvas"), 287.0, 325.0)
  tab.finger_down(css("canvas"), 327.0, 325.0, finger: 2)
  tab.finger_move(css("canvas"), 247.0, 325.0)
  tab.finger_move(css("canvas"), 367.0, 325.0, finger: 2)
  draw_now(tab)

  // Kip's pocket now reaches over the mud and the tunnels on both sides.
  expect look(tab, 88, 20).is_silver() and look(tab, 117, 20).is_silver()
}

test "a delayed ebb keeps the sea in, counts down, and turns airless eggs gray" {
  set_time_limit(4m)
  tab = open_world()
  for _ in 0..3 { tab.click("Delay the ebb") }
  expect tab.is_visible("+45 s") and tab.is_disabled("Delay the ebb")
  tab.click("Hurry")
  pass(tab, 18200ms)
  tab.click("Pause")
  pass(tab, 3s)
  expect tab.is_visible("+13 s")
  draw_now(tab)
  expect look(tab, 104, -20).is_sea()

  // Mungo's oxygen has run out, and his yellow eggs have turned gray.
  expect activity_of(tab, "Mungo") == "Out of oxygen"
  expect is_near(tab, 131.4, 10.5, seen => seen.r > 150)
  expect not is_near(tab, 131.4, 10.5, seen => seen.r > seen.b + 70)
}

test "a ripe nursery is flooded, with bubbles going up its tunnel, and its fry swim out to sea" {
  set_time_limit(4m)
  (tab, twin) = open_when(world => world.fathers[wade].nest.hatched > 0)
  bubble = twin.traces.drifters.last_where(one => one.kind == :bubble and one.at.y < 5)
    else panic("no bubble")
  expect is_near(tab, bubble.at.x, bubble.at.y, seen => seen.r > 150 and seen.b > 170)

  draw_after(tab, 10s)
  var later = copy twin
  for _ in 0..600 { later.step() }
  expect look(tab, 189.4, 12).is_burrow_water()
  for one in later.traces.drifters.filter(one => one.kind == :fry).chunks(20) {
    expect is_near(tab, one[0].at.x, one[0].at.y, seen => seen.r > seen.b + 25 and seen.r > 150)
  }
}

// ## The creatures

test "a father is drawn where he is, with a silver cheek when he has a mouthful" {
  set_time_limit(4m)
  (tab, twin) = open_when(world => {
    (courter, carrier) = (world.fathers[mungo], world.fathers[silas])
    carrier.has_mouthful()
      and carrier.body.inside > 22
      and courter.duty == :court
      and courter.body.inside == 0
  })

  carrier = twin.fathers[silas]
  route = carrier.burrow.route(twin.flats)
  (cheek, ahead) = (route.at(carrier.body.inside + 4), route.at(carrier.body.inside + 14))
  expect is_near(tab, cheek.x, cheek.y, seen => seen.is_silver())
  expect look(tab, ahead.x, ahead.y).is_burrow_water()

  // Mungo is courting, with his blue sail up.
  courter = twin.fathers[mungo]
  pose = Pose.at_cutaway(courter.body, courter.burrow.route(twin.flats), twin.flats)
  expect is_near(tab, pose.at.x, pose.at.y - 4, seen => seen.b > seen.r + 40)
}

test "the crowd is drawn on the flats, and a visiting female in the burrow" {
  set_time_limit(4m)
  (tab, twin) = open_when(world => world.crowd.any(other => other.visit?.step == :lay))
  females = cast.on_flats(twin).filter(fish => fish.finery == 0 and fish.body.nearness > 0.6)
  expect females.size >= 3
  for fish in females {
    expect is_near(tab, fish.pose.at.x, fish.pose.at.y, seen => seen.is_tan())
  }

  // She's under Mungo's dome, and she's tan where the water is green.
  expect is_near(tab, 131.4, 25, seen => seen.is_tan())
}

test "at high water the crowd floats on the sea" {
  set_time_limit(4m)
  (tab, twin) = open_when(world => world.tide.state() == :high)
  females = twin.crowd.filter(one => one.is_female and one.body.nearness > 0.6 and one.body.x < 170)
  expect females.size >= 2
  for female in females {
    waterline = shore.y_of(twin.tide.level(), female.body.nearness)
    expect is_near(tab, female.body.x, waterline - 0.5, seen => seen.is_tan())
  }
}

test "a crab stands up to a father at his door, with its orange claw raised" {
  set_time_limit(4m)
  (tab, twin) = open_when(world => world.fathers.any(father => father.timesheet.defending > 50))
  raider = twin.crabs.first_where(crab => crab.victim() is not none) else panic("no crab")
  claw_y = -twin.flats.height_at(raider.x) - 3.5
  expect is_near(tab, raider.x - 2.8, claw_y, seen => seen.r > 200 and seen.r > seen.b + 130)
}

test "a tap sends out a ring, and the nearest father down his burrow" {
  set_time_limit(4m)
  tab = open_world()
  hold(tab, 117.0, -12.0, 10ms)
  wait(200ms)
  draw_now(tab)
  expect is_near(tab, 117, -4.5, seen => seen.r > 150 and seen.b > 170)
  draw_after(tab, 2s)
  expect not is_near(tab, 117, -4.5, seen => seen.r > 170 and seen.b > 190)
  expect is_near(tab, 116.5, 3, seen => seen.r > 110)
}

// ## Worms

// Which of the places just above this mud are pink, going up from it.
fn pink_above(tab: BrowserTab, x: F32, height: F32) -> List<Bool> {
  List.filled_by(7, k => look(tab, x, -height - 0.3 - F32(k) * 0.4).is_pink())
}

fn has_worm_at(tab: BrowserTab, door_x: F32, twin: World) -> Bool {
  [door_x + 3, door_x + 7].all(x => pink_above(tab, x, twin.flats.height_at(x)).has(true))
}

test "a pink worm is drawn at his door, even while paused, and wriggles until it's eaten" {
  set_time_limit(4m)
  (tab, twin) = (open_world(), World.new())
  tab.press("p")
  open_card(tab, "Wade")
  tab.press("w")
  tab.click("Close")
  draw_now(tab)
  expect has_worm_at(tab, 175, twin) and not has_worm_at(tab, 146, twin)
  before = pink_above(tab, 180, twin.flats.height_at(180))

  tab.press("p")
  wait(350ms)
  draw_now(tab)
  expect has_worm_at(tab, 175, twin) and pink_above(tab, 180, twin.flats.height_at(180)) != before

  pass(tab, 2500ms)
  draw_now(tab)
  expect not has_worm_at(tab, 175, twin)
}

// Silas has air to carry first, so his worm is still there.
test "a worm stays on the surface of mud that's piled under it" {
  set_time_limit(4m)
  var twin = World.new()
  for _ in 0..30 { twin.shape(146, 1) }
  expect twin.flats.height_at(149) > World.new().flats.height_at(149) + 3
  tab = open_world()
  open_card(tab, "Silas")
  for key in ["w", "m", "u"] { tab.press(key) }
  tab.click("Close")
  pass(tab, 1s)
  draw_now(tab)
  expect has_worm_at(tab, 146, twin) and not has_worm_at(tab, 146, World.new())
  expect activity_of(tab, "Silas") == "Carrying air"
}
