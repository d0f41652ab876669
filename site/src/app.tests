import test_tabs { BrowserTab, css, open_tab, wait }

import ./life/pose { Pose }
import ./life/shore
import ./life/world { World, at_start_of_tide }
import ./page/viewer {
  activity_of, card_name, card_row, card_selector, hold_mouse, is_anyone_hiding, is_on, is_paused,
  loading_time, open_card, open_world, pass, table_shown,
}
import ./paint/cast
import ./paint/light { Light }
import ./paint/passersby

with test_tabs

// Two frames are enough for a picture.
const drawing_time = 35ms

// The world begins at the page's first frame, so it's this old by the time that the page is open.
const age_on_opening = 25ms

fn draw(tab: BrowserTab) {
  tab.set_gpu_drawing(true)
  wait(drawing_time)
  tab.set_gpu_drawing(false)
}

// Draws the moment that's just this long from now.
fn draw_after(tab: BrowserTab, time: Duration) {
  pass(tab, time - drawing_time)
  draw(tab)
}

data Seen { r: Int, g: Int, b: Int }

// The color that's drawn at a place in the world.
fn look(tab: BrowserTab, x: F32, y: F32) -> Seen {
  color = tab.color_at(css("canvas"), F64(x) * 3.0, (F64(y) + 86.0) * 3.0)
  Seen { r: color.r, g: color.g, b: color.b }
}

fn Seen.is_mud(self) -> Bool { @r > @g and @r > @b + 10 and 70 < @r < 200 }

fn Seen.is_sea(self) -> Bool { @g > @r + 25 and @b > @r + 15 }

test "the sun rises over brown mud and blue clay, and then the sea covers the flats" {
  set_time_limit(4m)
  tab = open_world()
  draw(tab)
  expect look(tab, 64, -63.5) == Seen { r: 255, g: 255, b: 255 }
  expect look(tab, 12, 8).is_mud() and look(tab, 104, -17).is_mud()
  clay = look(tab, 12, 46)
  expect clay.b > clay.r + 10 and clay.b < 90
  egret = passersby.egrets(Light.new(4, 0, 0.3))[3].from
  expect is_near(tab, egret.x + 1, egret.y, seen => seen.r > 230 and seen.g > 215)
  expect is_near(tab, 204, -66, seen => seen.g > seen.r + 20 and seen.g > seen.b + 15)

  draw_after(tab, 40s)
  expect look(tab, 104, -20).is_sea() and look(tab, 104, -32).is_sea()
  expect look(tab, 12, 8).is_mud()
}

// Whether a row of dashes is drawn at this height. Each is four units from the next.
fn has_dashes_at(tab: BrowserTab, height: F32) -> Bool {
  [10, 50, 70, 170, 218].all(
    x => look(tab, F32(x), -height).b > look(tab, F32(x + 2), -height).b + 15
  )
}

test "a dashed line marks this high water, and then the next once the sea is going out" {
  set_time_limit(4m)
  tab = open_world()
  draw(tab)
  expect has_dashes_at(tab, 28.2) and not has_dashes_at(tab, 31.9)
  pass(tab, 70s)
  draw(tab)
  expect has_dashes_at(tab, 31.9) and not has_dashes_at(tab, 28.2)
}

test "a browser with no GPU is told why there's nothing to see" {
  tab = open_tab("/")
  wait(100ms)
  expect tab.is_visible("This page needs WebGPU.")
}

fn Seen.is_silver(self) -> Bool { @b >= @r and @r > 170 and @b > 195 }

fn Seen.is_burrow_water(self) -> Bool { @g > @r + 20 and @b > @r + 20 and @g < 140 }

// Whether any pixel within a unit of this place passes a test.
fn is_near(tab: BrowserTab, x: F32, y: F32, matches: fn(Seen) -> Bool) -> Bool {
  for k in 0..25 {
    if matches(look(tab, x + F32(k % 5 - 2) * 0.4, y + F32(k / 5 - 2) * 0.4)) { return true }
  }

  false
}

// The domes are at (44.4, 19.5) for Bram, (102.4, 19.5) for Kip, (131.4, 16.5) for Mungo and
// (160.4, 18.5) for Silas.
test "the cutaway shows tunnels, pockets as deep as their air, eggs by their age, and beads" {
  set_time_limit(4m)
  tab = open_world()
  draw_after(tab, 1s)
  expect look(tab, 124.2, 34.2).is_burrow_water() and not look(tab, 124.2, 28).is_burrow_water()

  // Kip has five mouthfuls, and Silas has one.
  expect look(tab, 102.4, 22.5).is_silver() and look(tab, 160.4, 21.5).is_burrow_water()

  // Bram's eggs are yellow, Kip's are coral, and Mungo has none.
  expect is_near(tab, 44.4, 13.5, seen => seen.r > 220 and seen.g > 175 and seen.b < 90)
  expect is_near(tab, 102.4, 13.5, seen => seen.r > 220 and seen.g < 135 and seen.b < 100)
  expect not is_near(tab, 131.4, 10.5, seen => seen.r > seen.b)

  // Mungo has two silver beads, and the last of Silas's three is an amber ring.
  expect look(tab, 130.2, 5.9).is_silver() and look(tab, 132.6, 5.9).is_silver()
  expect is_near(tab, 162.7, 7.9, seen => seen.r > 200 and seen.b < 90)
  expect not look(tab, 162.7, 7.9).is_silver()
}

test "a pocket dims while the sea is over its door" {
  set_time_limit(4m)
  tab = open_world()
  draw_after(tab, 20s)
  before = look(tab, 73.4, 19)
  draw_after(tab, 36s)
  after = look(tab, 73.4, 19)
  expect before.is_silver() and after.b < before.b - 60 and not after.is_burrow_water()
}

test "two fingers zoom in on a nursery" {
  set_time_limit(4m)
  tab = open_world()
  pass(tab, 1s)
  tab.finger_down(css("canvas"), 287.0, 325.0)
  tab.finger_down(css("canvas"), 327.0, 325.0, finger: 2)
  tab.finger_move(css("canvas"), 247.0, 325.0)
  tab.finger_move(css("canvas"), 367.0, 325.0, finger: 2)
  draw(tab)

  // Kip's pocket now reaches over the mud and the tunnels on both sides.
  expect look(tab, 88, 20).is_silver() and look(tab, 117, 20).is_silver()
}

// Opens the page and draws the first moment that passes a test. Returns the tab, and a twin of its
// world that's right to a tick or two.
fn open_when(is_reached: fn(World) -> Bool) -> (BrowserTab, World) {
  var twin = World.new()
  while not is_reached(twin) {
    expect twin.ticks < 20_000
    twin.step()
  }

  tab = open_world()
  draw_after(tab, Duration.from_ms(twin.ticks * 1000 / 60) - age_on_opening)
  (tab, twin)
}

test "a father is drawn where he is, with a silver cheek when he has a mouthful" {
  set_time_limit(4m)
  (tab, twin) = open_when(world => {
    (mungo, silas) = (world.fathers[3], world.fathers[4])
    silas.has_mouthful()
      and silas.body.inside > 22
      and mungo.duty == :court
      and mungo.body.inside == 0
  })

  silas = twin.fathers[4]
  route = silas.burrow.route(twin.flats)
  (cheek, ahead) = (route.at(silas.body.inside + 4), route.at(silas.body.inside + 14))
  expect is_near(tab, cheek.x, cheek.y, seen => seen.is_silver())
  expect look(tab, ahead.x, ahead.y).is_burrow_water()

  // Mungo is courting, with his blue sail up.
  mungo = twin.fathers[3]
  pose = Pose.at_cutaway(mungo.body, mungo.burrow.route(twin.flats), twin.flats)
  expect is_near(tab, pose.at.x, pose.at.y - 4, seen => seen.b > seen.r + 40)
}

fn Seen.is_tan(self) -> Bool { @r > 160 and @r > @g > @b + 40 }

test "the crowd is drawn on the flats, and a visiting female in the burrow" {
  set_time_limit(4m)
  (tab, twin) = open_when(world => world.crowd.any(other => other.visit?.step == :lay))
  females = cast.on_flats(twin).filter(fish => fish.finery == 0 and fish.body.nearness > 0.6)
  expect females.size >= 3
  for fish in females {
    expect is_near(tab, fish.pose.at.x, fish.pose.at.y, seen => seen.is_tan())
  }

  // She's under Mungo's dome, and she's tan where the water is green.
  expect is_near(tab, 131.4, 25, seen => seen.is_tan())
}

test "a crab stands up to a father at his door, with its orange claw raised" {
  set_time_limit(4m)
  (tab, twin) = open_when(world => world.fathers.any(father => father.timesheet.defending > 50))
  raider = twin.crabs.first_where(crab => crab.victim() is not none) else panic("no crab")
  claw_y = -twin.flats.height_at(raider.x) - 3.5
  expect is_near(tab, raider.x - 2.8, claw_y, seen => seen.r > 200 and seen.r > seen.b + 130)
}

test "a ripe nursery is flooded, with bubbles going up its tunnel, and its fry swim out to sea" {
  set_time_limit(4m)
  (tab, twin) = open_when(world => world.fathers[5].nest.hatched > 0)
  bubble = twin.traces.drifters.last_where(one => one.kind == :bubble and one.at.y < 5)
    else panic("no bubble")
  expect is_near(tab, bubble.at.x, bubble.at.y, seen => seen.r > 150 and seen.b > 170)

  draw_after(tab, 10s)
  var later = copy twin
  for _ in 0..600 { later.step() }
  expect look(tab, 189.4, 12).is_burrow_water()
  for one in later.traces.drifters.filter(one => one.kind == :fry).chunks(20) {
    expect is_near(tab, one[0].at.x, one[0].at.y, seen => seen.r > seen.b + 25 and seen.r > 150)
  }
}

fn hold(tab: BrowserTab, x: F64, y: F64, time: Duration) {
  hold_mouse(tab, x * 3.0, (y + 86.0) * 3.0, time: time)
}

fn Seen.is_crust(self) -> Bool { @r > @g + 20 and @r > @b + 35 and @g < 110 and @r < 150 }

test "piling raises the cut face where it's held, and digging lowers it" {
  set_time_limit(4m)
  tab = open_world()
  tab.click("Pile mud")
  hold(tab, 73.0, -10.0, 1s)
  tab.press("d")
  hold(tab, 161.0, -10.0, 1s)
  expect is_on(tab, "Dig")
  draw(tab)

  // These were at heights of 8 and 14.
  expect look(tab, 73, -12).is_crust() and not look(tab, 73, -24).is_crust()
  expect not look(tab, 158, -10).is_crust() and look(tab, 158, -1).is_crust()
}

test "a delayed ebb keeps the sea in, counts down, and turns airless eggs gray" {
  set_time_limit(4m)
  tab = open_world()
  for _ in 0..3 { tab.click("Delay the ebb") }
  expect tab.is_visible("+45 s") and tab.is_disabled("Delay the ebb")
  tab.click("Hurry")
  pass(tab, 18200ms)
  tab.click("Pause")
  pass(tab, 3s)
  expect tab.is_visible("+13 s")
  draw(tab)
  expect look(tab, 104, -20).is_sea()

  // Mungo's oxygen has run out, and his yellow eggs have turned gray.
  expect activity_of(tab, "Mungo") == "Out of oxygen"
  expect is_near(tab, 131.4, 10.5, seen => seen.r > 150)
  expect not is_near(tab, 131.4, 10.5, seen => seen.r > seen.b + 70)
}

test "a tap sends out a ring, and the nearest father down his burrow" {
  set_time_limit(4m)
  tab = open_world()
  hold(tab, 117.0, -12.0, 10ms)
  wait(200ms)
  draw(tab)
  expect is_near(tab, 117, -4.5, seen => seen.r > 150 and seen.b > 170)
  draw_after(tab, 2s)
  expect not is_near(tab, 117, -4.5, seen => seen.r > 170 and seen.b > 190)
  expect is_near(tab, 116.5, 3, seen => seen.r > 110)
}

test "the tags, the card and the tally say what's happening" {
  set_time_limit(4m)
  tab = open_world()
  tab.resize(1120, 700)
  pass(tab, 2200ms)
  tab.click("Pause")
  expect tab.texts(css(".tag strong")) == ["Bram", "Otto", "Kip", "Mungo", "Silas", "Wade"]
  expect ["Mungo", "Silas", "Wade"].map(name => activity_of(tab, name))
    == ["Leaping for a mate", "Carrying air", "Feeding"]
  expect tab.texts(css(".masthead p")) == ["Tide 1: low water", "0 hatched, 0 lost"]

  // Silas's tag is under his bend, and a tap on his nursery opens his card.
  tag = tab.bounding_box("Silas")
  expect (tag.x + tag.width / 2.0 - 153.2 * 5.0).abs() < 2.0
  hold_mouse(tab, 800.0, 520.0)
  expect card_name(tab) == "Silas"
  expect tab.texts(css(".father-card dd")) == [
    "52 eggs, growing eyes",
    "1.8 mouthfuls, and he expects to need 2.7",
    "68% full",
    "2 s on air, 0 s on food, 0 s on defense",
    "Shut in for 29 s, 29 s, 29 s, 29 s",
    "2 carried, 0.2 used, 0.0 released",
    "Reaches his door in 24 s, and stays 25 s",
    "Lasts 23 s",
  ]

  tab.click("Close")
  tab.click("Pause")
  pass(tab, 30s)
  expect card_name(tab) is none
  expect tab.is_visible("Wade's 48 eggs have hatched.")
  expect tab.texts(css(".masthead p")) == ["Tide 1: coming in", "104 hatched, 0 lost"]
}

// How much of the bar in one of the card's rows these parts fill, as a percentage.
fn bar_shown(tab: BrowserTab, label: Str, parts: Str = "span") -> F64 {
  bar = "{card_selector(tab, label)} .bar"
  filled = tab.bounding_boxes(css("{bar} {parts}")).sum(part => part.width)
  filled / tab.bounding_box(css(bar)).width * 100.0
}

test "Mungo's card says what he wants before he courts, and he carries air until he has it" {
  set_time_limit(4m)
  tab = open_world()
  open_card(tab, "Mungo")
  expect card_row(tab, "Oxygen") == "2.0 mouthfuls, and he wants 2.3 before he courts"
  expect 86.0 <= bar_shown(tab, "Oxygen") <= 87.0
  expect tab.texts(css(".father-card header span")) == ["Carrying air"]
  pass(tab, 2s)
  expect card_row(tab, "Oxygen") == "3.0 mouthfuls, enough to court"
  expect bar_shown(tab, "Oxygen") == 100.0
  expect tab.texts(css(".father-card header span")) == ["Leaping for a mate"]
}

test "a card says when the sea will come and go, and follows a delay even while paused" {
  set_time_limit(4m)
  tab = open_world()
  open_card(tab, "Kip")
  expect card_row(tab, "Sea") == "Reaches his door in 25 s, and stays 29 s"
  pass(tab, 30s)
  tab.press("p")
  open_card(tab, "Bram")
  expect card_row(tab, "Sea") == "Leaves his door in 27 s"
  tab.press("e")
  expect card_row(tab, "Sea") == "Leaves his door in 42 s"
}

test "a card says how long the air lasts, but only if there are eggs" {
  set_time_limit(4m)
  tab = open_world()
  open_card(tab, "Bram")
  labels: List<Text> = ["Brood", "Oxygen", "Belly", "Low tide", "Memory", "In all", "Sea"]
  expect tab.texts(css(".father-card dt")) == labels + ["Air"]
  expect card_row(tab, "Air") == "Lasts 42 s"
  open_card(tab, "Mungo")
  expect tab.texts(css(".father-card dt")) == labels
}

// What the open card says of the brood, and how full its ripeness bar is drawn, as a percentage.
fn brood_shown(tab: BrowserTab) -> (Text, F64) {
  (card_row(tab, "Brood"), bar_shown(tab, "Brood", parts: ".ripeness").round())
}

test "the ripeness bar is empty before a first brood, and from a hatch until the next is laid" {
  set_time_limit(4m)
  tab = open_world()
  open_card(tab, "Mungo")
  pass(tab, 5s)
  expect brood_shown(tab) == ("No eggs", 0.0)
  open_card(tab, "Kip")
  pass(tab, 15s)
  expect brood_shown(tab) == ("56 eggs, ready to hatch", 100.0)
  pass(tab, 40s)
  expect brood_shown(tab) == ("No eggs", 0.0)
  pass(tab, 18s)
  expect brood_shown(tab) == ("No eggs", 0.0)
  pass(tab, 42s)
  expect brood_shown(tab) == ("50 eggs, newly laid", 23.0)
  pass(tab, 30s)
  expect tab.texts(css(".tally")) == ["206 hatched, 0 lost"]
}

test "the ripeness bar stays empty after a brood has died" {
  set_time_limit(4m)
  tab = open_world()
  for _ in 0..3 { tab.click("Delay the ebb") }
  open_card(tab, "Silas")
  pass(tab, 125s)
  expect brood_shown(tab) == ("No eggs", 0.0)
}

test "the ripeness bar stays empty for a father who's kept from courting" {
  set_time_limit(4m)
  tab = open_world()
  open_card(tab, "Mungo")
  tab.set_frame_rate(5)
  for elapsed in 0..200 by 3 {
    tab.press("u")
    wait(1s * min(3, 200 - elapsed))
  }

  expect brood_shown(tab) == ("No eggs", 0.0)
}

test "eggs that suffocate during a flood get a warning and a marked tag, even in a hurry" {
  set_time_limit(4m)
  tab = open_world()
  open_card(tab, "Silas")
  tab.press("h")
  pass(tab, 18750ms)
  tab.set_frame_rate(20)
  for _ in 0..12 {
    tab.press("u")
    wait(750ms)
  }

  // That's 111 seconds of the world's time, and he's on his way down.
  expect tab.count(css(".tag.in-danger")) == 0 and tab.count(css(".toast")) == 0
  wait(750ms)
  expect tab.texts(css(".tag.in-danger small")) == ["Flooding the nursery"]
  expect tab.texts(css(".father-card .in-danger")) == ["Flooding the nursery"]
  expect tab.is_visible("Silas's eggs have run out of oxygen.")
  wait(750ms)
  expect tab.count(css(".in-danger")) == 0
  expect tab.count(css(".toast[data-kind=warning]")) == 1
  expect tab.is_visible("Silas's 48 eggs have hatched.")
}

test "the help opens and closes, and the first hint goes away" {
  set_time_limit(4m)
  tab = open_world()
  expect tab.has_text(css(".hint"), "Tap a burrow")
  tab.click("Help")
  expect tab.bounding_box(css("dialog h2")).y > 0.0
  expect tab.has_text(css("dialog"), "an amber ring is one that he still lacks")
  expect tab.has_text(css("dialog"), "▲ marks a time that's longer than that father expects")
  expect tab.has_text(css("dialog"), "he has been shut in, plus the time that's left")
  expect tab.has_text(css("dl.shortcuts"), "Delay the ebb")
  expect tab.has_text(css("dl.shortcuts"), "Tide table")
  expect tab.has_text(css("dialog"), "Toss him a worm from his card")
  expect tab.has_text(css("dl.shortcuts"), "Toss the chosen father a worm")
  tab.click("Back to the flats")
  pass(tab, 17s)
  expect tab.count(css("dialog")) == 0 and tab.count(css(".hint")) == 0
}

test "on a phone the controls fit, and keys alone can find a father and startle him" {
  set_time_limit(4m)
  tab = open_world()
  tab.resize(360, 740)
  tab.press("e")
  wait(50ms)
  bar = tab.bounding_box(css(".toolbar"))
  expect bar.x >= 0.0 and bar.x + bar.width <= 360.0
  expect tab.bounding_box("Wade").x > 360.0
  open_card(tab, "Wade")
  expect 100.0 < tab.bounding_box("Wade").x < 260.0
  tab.press("u")
  wait(100ms)
  expect tab.texts(css(".father-card header span")) == ["Hiding"]
  before = tab.bounding_box("Wade").x
  tab.press("left")
  expect (tab.bounding_box("Wade").x - before - 36.0).abs() < 1.0
}

test "at night the sky is dark, the nurseries still shine, and there are fireflies and a shoal" {
  set_time_limit(4m)
  (tab, twin) = open_when(world => world.ticks == 218 * 60)
  sky = look(tab, 150, -72)
  expect sky.b > sky.g and sky.r + sky.g + sky.b < 300
  expect is_near(tab, 73.4, 19, seen => seen.is_silver())

  light = Light.new(twin.ticks, twin.tide.level(), 0.3)
  firefly = passersby.fireflies(light).max_by(one => one.at.y) else panic("no fireflies")
  expect is_near(tab, firefly.at.x, firefly.at.y, seen => seen.g > 140 and seen.g > seen.b + 40)
  fish = passersby.shoal(twin.flats, light).max_by(one => one.opacity) else panic("no shoal")
  expect is_near(tab, fish.at.x, fish.at.y, seen => seen.r > 90 and seen.b > 140)
}

test "when the GPU is lost and comes back, the world goes on from where it was" {
  set_time_limit(4m)
  tab = open_world()
  pass(tab, 34s)
  tab.lose_gpu(missing_for: 3s)
  wait(6s)
  draw(tab)
  expect tab.texts(css(".tally")) == ["104 hatched, 0 lost"]
  expect look(tab, 104, -24).is_sea()
}

test "at high water the crowd floats on the sea" {
  set_time_limit(4m)
  (tab, twin) = open_when(world => world.tide.state() == :high)
  females = twin.crowd.filter(one => one.is_female and one.body.nearness > 0.6 and one.body.x < 170)
  expect females.size >= 2
  for female in females {
    waterline = shore.y_of(twin.tide.level(), female.body.nearness)
    expect is_near(tab, female.body.x, waterline - 0.5, seen => seen.is_tan())
  }
}

test "a pause stops the world until it's touched, and a new visit begins the morning again" {
  set_time_limit(4m)
  tab = open_world()
  open_card(tab, "Silas")
  pass(tab, 2s)
  tab.click("Pause")
  paused = tab.texts(css(".father-card dd"))
  expect card_row(tab, "In all") == "2 carried, 0.2 used, 0.0 released"
  pass(tab, 5s)
  expect tab.texts(css(".father-card dd")) == paused

  hold(tab, 20.0, -30.0, 10ms)
  expect not is_paused(tab)
  pass(tab, 30s)
  expect tab.texts(css(".tally")) == ["104 hatched, 0 lost"]

  tab.reload()
  wait(loading_time)
  expect tab.texts(css(".masthead p")) == ["Tide 1: low water", "0 hatched, 0 lost"]
}

// Whether Otto's door has been dug so deep that it's under water before the tide has come in.
fn is_otto_dug_under(tab: BrowserTab) -> Bool {
  pass(tab, 13s)
  expect tab.texts(css(".tide")) == ["Tide 1: low water"]
  activity_of(tab, "Otto") == "Waiting out the tide"
}

test "the key's digging stops, though the card is closed and the key is pressed again" {
  set_time_limit(4m)
  tab = open_world()
  open_card(tab, "Otto")
  tab.press("d")
  tab.press("u")
  wait(100ms)
  tab.click("Close")
  tab.press("u")
  expect not is_otto_dug_under(tab)
}

type Distraction = close_card | startle | change_tool | choose_another | zoom

// Digs at Otto's door with the key, and returns what his card says of the tides after the first.
fn dig_despite(tab: BrowserTab, distraction: Distraction) -> Text {
  for key in ["+", "+", "d"] { tab.press(key) }
  open_card(tab, "Otto")
  tab.press("u")
  wait(50ms)
  match distraction {
    :close_card => {
      tab.click("Close")
      tab.press("u")
      open_card(tab, "Otto")
    }
    :startle => for key in ["s", "u", "d"] { tab.press(key) }
    :change_tool => tab.press("m")
    :choose_another => open_card(tab, "Wade")
    :zoom => for key in ["-", "-", "right"] { tab.press(key) }
  }

  pass(tab, 1s)
  if distraction == :choose_another { open_card(tab, "Otto") }
  tab.press("h")
  pass(tab, 18s)
  card_row(tab, "Memory")
}

test "the key works the mud at one door for half a second, whatever is done meanwhile" {
  set_time_limit(8m)

  // The deeper his door was dug, the longer the first tide has kept it shut.
  var twin = World.new()
  for ticks in 0..75 * 60 {
    if ticks < 30 { twin.shape(59, -1) }
    twin.step()
  }

  shut_for = twin.fathers[1].memory.tides[3] / 60
  tab = open_world()
  for distraction in Distraction.all {
    expect dig_despite(tab, distraction) == "Shut in for 36 s, 36 s, 36 s, {shut_for} s"
    tab.reload()
    wait(loading_time)
  }
}

test "the arrow keys still move the view after a button has been clicked" {
  set_time_limit(4m)
  tab = open_world()
  tab.press("+")
  tab.click("Pause")
  before = tab.bounding_box("Kip").x
  tab.press("left")
  expect (tab.bounding_box("Kip").x - before - 67.2).abs() < 1.0
}

// Where Kip's tag is after each of the view's keys in turn.
fn steer_from(tab: BrowserTab, control: Str?) -> List<(F64, F64)> {
  ["+", "left", "up", "right", "down", "-", "0"].map(key => {
    if control is some(label) { tab.press_in(label, key) } else { tab.press(key) }
    box = tab.bounding_box("Kip")
    (box.x.round(), box.y.round())
  })
}

test "each of the view's keys does the same, wherever the focus is" {
  set_time_limit(4m)
  tab = open_world()
  tab.press("p")
  unfocused = steer_from(tab, none)
  for k in 1..6 { expect unfocused[k] != unfocused[k - 1] }
  tab.click("Kip")
  for control in ["Startle", "Dig", "Delay the ebb", "Pause", "Help", "Bram", "Kip", "Close"] {
    expect steer_from(tab, control) == unfocused
  }
}

test "a right click startles nobody" {
  set_time_limit(4m)
  tab = open_world()
  tab.right_click(css("canvas"))
  wait(100ms)
  expect not is_anyone_hiding(tab)
  tab.click(css("canvas"))
  wait(100ms)
  expect is_anyone_hiding(tab)
}

// Any use of a tool wakes a paused world.
test "each tool answers to the main button, and not to the menu's" {
  set_time_limit(4m)
  tab = open_world()
  for tool in ["Pile mud", "Dig", "Startle"] {
    tab.click(tool)
    tab.click("Pause")
    tab.right_click(css("canvas"))
    expect is_paused(tab)
    tab.click(css("canvas"))
    expect not is_paused(tab)
  }
}

// Kip is defending his doorway and Mungo is leaping for a mate, which make the two widest tags.
fn open_with_wide_tags() -> BrowserTab {
  tab = open_world()
  pass(tab, 11s)
  tab.press("p")
  expect activity_of(tab, "Kip") == "Defending the doorway"
  expect activity_of(tab, "Mungo") == "Leaping for a mate"
  tab
}

test "on a phone that's on its side, neighbors' tags stay apart" {
  set_time_limit(4m)
  tab = open_with_wide_tags()
  tab.resize(844, 390)
  wait(50ms)
  expect not tab.bounding_box("Kip").overlaps(tab.bounding_box("Mungo"))
}

const window_shapes: List<(Int, Int)> = [
  (320, 568), (360, 740), (768, 1024), (568, 320), (667, 375), (844, 390), (900, 500), (1024, 600),
  (1366, 650), (1440, 790),
]

test "in a window of any shape, no text falls off the bottom or overlaps other text" {
  set_time_limit(4m)
  tab = open_with_wide_tags()
  for (width, height) in window_shapes {
    tab.resize(width, height)
    wait(50ms)
    boxes = tab.bounding_boxes(css(".masthead, .toolbar, .hint, .tag"))
    expect boxes.size == 9
    for k, box in boxes {
      expect box.y >= 0.0 and box.y + box.height <= F64(height)
      for other in boxes[..k] { expect not box.overlaps(other) }
    }
  }
}

fn marked_in(tab: BrowserTab, row: Int) -> Int {
  tab.count(css(".tide-table tbody tr:nth-child({row}) .unexpected"))
}

test "the tide table opens and closes, marks the springs, and follows a delay while paused" {
  set_time_limit(4m)
  tab = open_world()
  tab.press("p")
  expect tab.count(css(".tide-table")) == 0
  tab.click("Tide table")
  expect tab.texts(css(".tide-table th"))
    == ["Tide", "Bram", "Otto", "Kip", "Mungo", "Silas", "Wade"]
  morning = table_shown(tab)
  expect morning == [
    "1 34 34 29 30 25 26",
    "2 (spring) 56 57 52 53 48 49",
    "3 (spring) 52 52 47 48 43 44",
    "4 39 40 35 35 30 31",
    "5 35 35 29 29 23 24",
    "6 (neap) 29 30 21 22 – –",
    "7 (neap) 20 21 9 10 – –",
    "8 33 33 27 28 22 23",
  ]

  expect List.filled_by(8, k => marked_in(tab, k + 1)) == [0, 6, 6, 0, 0, 0, 0, 0]
  tab.click("Delay the ebb")
  expect table_shown(tab)[0] == "1 49 49 44 45 40 41" and table_shown(tab)[1..] == morning[1..]
  expect marked_in(tab, 1) == 6
  tab.press("t")
  expect tab.count(css(".tide-table")) == 0 and not is_on(tab, "Tide table")
  tab.press("t")
  expect tab.count(css(".tide-table")) == 1 and is_paused(tab)
  tab.click("Tide table")
  expect tab.count(css(".tide-table")) == 0
}

test "a delay marks the doors that are covered, and the marks stay as their times run down" {
  set_time_limit(4m)
  tab = open_world()
  tab.press("t")
  pass(tab, 40s)
  expect marked_in(tab, 1) == 0
  tab.press("e")
  expect marked_in(tab, 1) == 6
  pass(tab, 24950ms)
  expect table_shown(tab)[0] == "1 7 7 4 5 2 3" and marked_in(tab, 1) == 6
}

// Hurries the page through about this many ticks, at 48 to a frame.
fn hurry_through(tab: BrowserTab, ticks: Int) {
  tab.set_frame_rate(5)
  tab.press("h")
  wait(200ms * ticks.ceil_div(48))
  tab.press("h")
  tab.set_frame_rate(60)
}

test "in a neap the table shows a door that's missed, until it's dug" {
  set_time_limit(16m)
  tab = open_world()
  tab.press("t")
  hurry_through(tab, at_start_of_tide(7).ticks + 60)
  open_card(tab, "Wade")
  expect tab.texts(css(".tide")) == ["Tide 7 (neap): low water"]
  expect tab.texts(css(".tide-table td:first-child")).join(", ")
    == "7 (neap), 8, 9, 10 (spring), 11 (spring), 12, 13, 14 (neap)"
  expect table_shown(tab)[0] == "7 (neap) 20 21 9 10 – –"
  expect card_row(tab, "Sea") == "Won't reach his door until tide 8"

  tab.press("d")
  for _ in 0..2 {
    tab.press("u")
    wait(500ms)
  }

  expect tab.texts(css(".tide-table td"))[6] != "–" and card_row(tab, "Sea").starts_with("Reaches")
}

test "a colony whose table and cards are open ends just as one that nobody looks at" {
  set_time_limit(32m)
  twin = at_start_of_tide(25)
  tab = open_world()
  tab.press("t")
  for father in twin.fathers {
    open_card(tab, father.name)
    hurry_through(tab, twin.ticks / 6)
  }

  // The page is a few seconds ahead of its twin, at a low water when nothing hatches or dies.
  (hatched, lost) =
    (twin.fathers.sum(one => one.nest.hatched), twin.fathers.sum(one => one.nest.lost))
  expect tab.texts(css(".masthead p"))
    == ["Tide 25: low water", "{hatched.with_commas()} hatched, {lost} lost"]
  expect tab.texts(css(".tally")) == ["2,285 hatched, 129 lost"]
}

test "in a window of 1120 by 700 the table is above the highest door, and the tools work under it" {
  set_time_limit(4m)
  tab = open_world()
  tab.resize(1120, 700)
  for key in ["t", "p"] { tab.press(key) }
  open_card(tab, "Kip")

  // Mud can be piled to a height of 34, and every nursery is below its door.
  table = tab.bounding_box(css(".tide-table"))
  expect table.y + table.height < (86.0 - 34.0) * 5.0
  expect not table.overlaps(tab.bounding_box(css(".father-card")))
  hold_mouse(tab, table.x + 100.0, table.y + 100.0)
  expect not is_paused(tab)
}

// The heading is at its longest in a spring tide that's held.
test "in a window of any shape, the table, the card, the heading and the toolbar fit and stay apart" {
  set_time_limit(4m)
  tab = open_world()
  pass(tab, 100s)
  for _ in 0..3 { tab.press("e") }
  pass(tab, 47s)
  tab.press("p")
  expect tab.texts(css(".tide")) == ["Tide 2 (spring): the ebb is held back"]
  open_card(tab, "Kip")
  for panels in [3, 4] {
    for (width, height) in window_shapes + [(390, 844), (930, 700), (1120, 700)] {
      tab.resize(width, height)
      wait(20ms)
      boxes = tab.bounding_boxes(css(".masthead, .toolbar, .tide-table, .father-card"))
      expect boxes.size == panels
      for k, box in boxes {
        expect box.x >= 0.0 and box.x + box.width <= F64(width)
        expect box.y >= 0.0 and box.y + box.height <= F64(height)
        for other in boxes[..k] { expect not box.overlaps(other) }
      }

      if panels == 4 {
        expect not tab.overflows_horizontally(css(".tide-table div"))
      }
    }

    tab.press("t")
  }
}

const toss = "Toss him a worm"

test "the button tosses Wade a worm, and his tag and card say that he's eating it" {
  set_time_limit(4m)
  tab = open_world()
  open_card(tab, "Wade")
  tab.click(toss)
  wait(50ms)
  expect tab.texts(css(".tag small")).find("Eating a worm") == 5 and tab.is_disabled(toss)
  expect tab.texts(css(".father-card header span")) == ["Eating a worm"]
  pass(tab, 2800ms)
  expect card_row(tab, "Belly") == "93% full" and not tab.is_disabled(toss)
  expect card_row(tab, "Low tide") == "0 s on air, 1 s on food, 0 s on defense"
}

test "three presses of W toss one worm, and leave a paused world paused" {
  set_time_limit(4m)
  tab = open_world()
  tab.press("p")
  open_card(tab, "Wade")
  before = card_row(tab, "Belly")
  expect not tab.is_disabled(toss)
  for _ in 0..3 { tab.press("w") }
  pass(tab, 2s)
  expect tab.is_disabled(toss) and is_paused(tab)
  expect card_row(tab, "Belly") == before

  // A second worm would have filled him.
  tab.press("p")
  pass(tab, 2900ms)
  expect card_row(tab, "Belly") == "93% full" and not tab.is_disabled(toss)

  // The button leaves the world paused too, and the keys still work once it's disabled.
  tab.press("p")
  tab.click(toss)
  expect tab.is_disabled(toss) and is_paused(tab)
  tab.press("p")
  wait(50ms)
  expect tab.texts(css(".father-card header span")) == ["Eating a worm"]
}

test "W tosses nothing with no father chosen, or to a door that's covered" {
  set_time_limit(4m)
  tab = open_world()
  open_card(tab, "Wade")
  tab.click("Close")
  tab.press("w")
  for name in ["Otto", "Kip", "Mungo", "Silas", "Wade", "Bram"] {
    open_card(tab, name)
    expect not tab.is_disabled(toss)
  }

  pass(tab, 30s)
  expect card_row(tab, "Sea") == "Leaves his door in 27 s" and tab.is_disabled(toss)
  tab.press("w")
  expect tab.count(css(".has-worm")) == 0
  pass(tab, 28s)
  expect not tab.is_disabled(toss)
}

test "in a window of any shape, the worm's button is a finger's size and needs no scrolling" {
  set_time_limit(4m)
  tab = open_with_wide_tags()
  open_card(tab, "Kip")

  // The table opens, a worm is tossed, and the table closes.
  for key in ["", "t", "w", "t"] {
    if key != "" { tab.press(key) }
    for (width, height) in window_shapes {
      tab.resize(width, height)
      wait(20ms)
      (card, button) = (tab.bounding_box(css(".father-card")), tab.bounding_box(toss))
      expect button.width >= 44.0 and button.height >= 44.0
      expect button.y >= card.y and button.y + button.height <= card.y + card.height
      expect not tab.overflows_horizontally(css(".father-card"))
    }
  }
}

fn Seen.is_pink(self) -> Bool { @r > 190 and @r > @g + 70 and @b > @g + 20 }

// Which of the places just above this mud are pink, going up from it.
fn pink_above(tab: BrowserTab, x: F32, height: F32) -> List<Bool> {
  List.filled_by(7, k => look(tab, x, -height - 0.3 - F32(k) * 0.4).is_pink())
}

fn has_worm_at(tab: BrowserTab, door_x: F32, twin: World) -> Bool {
  [door_x + 3, door_x + 7].all(x => pink_above(tab, x, twin.flats.height_at(x)).has(true))
}

test "a pink worm is drawn at his door, even while paused, and wriggles until it's eaten" {
  set_time_limit(4m)
  (tab, twin) = (open_world(), World.new())
  tab.press("p")
  open_card(tab, "Wade")
  tab.press("w")
  tab.click("Close")
  draw(tab)
  expect has_worm_at(tab, 175, twin) and not has_worm_at(tab, 146, twin)
  before = pink_above(tab, 180, twin.flats.height_at(180))

  tab.press("p")
  wait(350ms)
  draw(tab)
  expect has_worm_at(tab, 175, twin) and pink_above(tab, 180, twin.flats.height_at(180)) != before

  pass(tab, 2500ms)
  draw(tab)
  expect not has_worm_at(tab, 175, twin)
}

// Silas has air to carry first, so his worm is still there.
test "a worm stays on the surface of mud that's piled under it" {
  set_time_limit(4m)
  var twin = World.new()
  for _ in 0..30 { twin.shape(146, 1) }
  expect twin.flats.height_at(149) > World.new().flats.height_at(149) + 3
  tab = open_world()
  open_card(tab, "Silas")
  for key in ["w", "m", "u"] { tab.press(key) }
  tab.click("Close")
  pass(tab, 1s)
  draw(tab)
  expect has_worm_at(tab, 146, twin) and not has_worm_at(tab, 146, World.new())
  expect activity_of(tab, "Silas") == "Carrying air"
}

test "in a window of any shape, the card ends above the worm at the highest door" {
  set_time_limit(4m)
  tab = open_world()
  tab.press("p")
  open_card(tab, "Silas")
  tab.press("w")

  // The top of his worm is at a height of 18, and the middle of the window is at 16.
  for (width, height) in window_shapes + [(375, 667), (1120, 700)] {
    tab.resize(width, height)
    wait(20ms)
    card = tab.bounding_box(css(".father-card"))
    expect card.y + card.height < F64(height) * 0.487
  }
}
