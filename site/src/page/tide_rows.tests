import ../life/colony { bram, otto, wade }
import ../life/father { lone_father }
import ../life/flats { two_terraces }
import ../life/world { World, at_start_of_tide, run_for, run_to }
import ../rules/nest { Nest }

fn rows_of(world: World) -> List<Row> { of(world.tide, world.fathers, world.flats) }

// A marked time has a ! after it.
fn line(row: Row) -> Text {
  row.cells.map(one => one.text() + (if one.is_unexpected { "!" } else { "" })).join(" ")
}

const morning: List<Text> = [
  "34 34 29 30 25 26",
  "56! 57! 52! 53! 48! 49!",
  "52! 52! 47! 48! 43! 44!",
  "39 40 35 35 30 31",
  "35 35 29 29 23 24",
  "29 30 21 22 – –",
  "20 21 9 10 – –",
  "33 33 27 28 22 23",
]

test "the morning's table marks the springs, and each door is then shut for just those times" {
  var world = World.new()
  rows = rows_of(world)
  expect rows.map(line) == morning
  for row in rows {
    var shut_for = [0; 6]
    while world.tide.number == row.number {
      for host, father in world.fathers {
        if father.is_shut_in() { shut_for[host] += 1 }
      }

      world.step()
    }

    for host, ticks in shut_for {
      expect row.cells[host].seconds == (if ticks > 0 { ticks / second } else { none })
    }
  }
}

test "a delay lengthens this tide at once, and no other" {
  var world = World.new()
  world.delay_ebb()
  lines = rows_of(world).map(line)
  expect lines[0] == "49! 49! 44! 45! 40! 41!" and lines[1..] == morning[1..]
}

test "this tide's row counts down to dashes" {
  var world = World.new()
  run_for(edit world, 30 * second)
  var delayed = copy world
  delayed.delay_ebb()
  expect rows_of(world)[0].cells[bram].seconds == 27
    and rows_of(delayed)[0].cells[bram].seconds == 42
  run_for(edit world, 40 * second)
  expect line(rows_of(world)[0]) == "– – – – – –"
}

// This tide's row, once the morning has gone on for this many ticks.
fn row_at(edit world: World, ticks: Int) -> Text {
  run_to(edit world, ticks)
  line(rows_of(world)[0])
}

test "left alone, a spring tide keeps its marks until it leaves each door, and others get none" {
  var world = World.new()
  for (seconds, number, marks) in [(41, 1, 0), (130, 2, 6), (150, 2, 6)] {
    expect row_at(edit world, seconds * second).bytes.count(c => c == '!') == marks
    expect world.tide.number == number
  }

  expect row_at(edit world, 161 * second + second / 2) == "1! 1! – – – –"
  expect not row_at(edit world, 230 * second).has('!') and world.tide.number == 3
}

test "a delay at 40 seconds marks every door at once, and still has at 65" {
  var world = World.new()
  run_for(edit world, 40 * second)
  world.delay_ebb()
  expect rows_of(world)[0].cells.all(one => one.is_unexpected)
  expect row_at(edit world, 65 * second) == "7! 7! 4! 5! 2! 3!"
}

test "no mark comes or goes, in any row, while a door is covered" {
  var world = World.new()
  for _ in 0..each(0..=3) { world.delay_ebb() }
  while world.tide.number <= 4 {
    before = rows_of(world)
    run_for(edit world, second / 2)
    for host, father in world.fathers {
      if not father.is_shut_in() { continue }
      for ahead, row in rows_of(world) {
        expect row.cells[host].is_unexpected == before[ahead].cells[host].is_unexpected
      }
    }
  }
}

test "once the sea is going out, a delay lengthens the next tide" {
  var world = World.new()
  run_for(edit world, 50 * second)
  before = rows_of(world)
  world.delay_ebb()
  after = rows_of(world)
  expect after[0] == before[0] and after[2..] == before[2..]
  expect (before[1].cells[bram].seconds, after[1].cells[bram].seconds) == (56, 71)
}

test "digging brings a neap to a door that it would have missed" {
  var world = at_start_of_tide(7)
  was = copy world.fathers[wade].nest
  expect rows_of(world).map(row => row.number) == [7, 8, 9, 10, 11, 12, 13, 14]
  expect rows_of(world)[0].cells[wade].seconds is none
  for ticks in 0..2 * second {
    if ticks == second { expect rows_of(world)[0].cells[wade].seconds is not none }
    world.shape(175, -1)
    world.step()
  }

  while world.tide.number == 7 { world.step() }
  expect was.brood.is_ripe() and world.fathers[wade].nest.hatched == was.hatched + was.brood.eggs
}

test "a door above every tide has only dashes, and one below low water has whole tides" {
  world = World.new()
  rows = of(world.tide, world.fathers, two_terraces(34_000, 45, -5000))
  expect rows.all(row => row.cells[bram] == Cell { seconds: none, is_unexpected: false })
  expect rows[1].cells[otto].seconds == 105
}

// The first tide is over a height of 10 for 1,801 ticks. These two expect 1,800 and 1,801.
test "a time is compared with what he expects before it's rounded" {
  fathers = [1500, 1501].map(ticks => lone_father(Nest.new(), tide: ticks))
  rows = of(Tide.new(0), fathers, two_terraces(10_000, 0, 10_000))
  expect line(rows[0]) == "30! 30"
}

// He remembers tides of one length, and has now been shut in for this many ticks.
fn shut_in(ticks: Int, remembered: Int) -> Father {
  var father = lone_father(Nest.new(), tide: remembered), ground = Flats.new()
  for _ in 0..ticks { father.step(edit ground, 40) }
  father
}

// Each expects 1,920 ticks, and 1,801 are left.
test "his count is added to the time that's left before either is rounded" {
  fathers = [shut_in(119, 1600), shut_in(120, 1600)]
  expect line(of(Tide.new(0), fathers, two_terraces(10_000, 0, 10_000))[0]) == "30 30!"
}

// The first expects 144 seconds, so he's marked if over 24 are left. The second expects 30.
test "his count stops at two minutes, and however long it is, a dash isn't marked" {
  father = shut_in(200 * second, 120 * second)
  (grains, shown) = each((10_000, "30!"), (20_000, "18"))
  ground = two_terraces(grains, 0, grains)
  expect line(of(Tide.new(0), [father], ground)[0]) == shown
  expect line(of(Tide.new(0), [shut_in(200 * second, 1500)], two_terraces(34_000, 0, 34_000))[0])
    == "–"
}

test "less than a second is 0, and not a dash" {
  rows = of(Tide.new(0), [lone_father(Nest.new(), tide: 1500)], two_terraces(28_194, 0, 28_194))
  expect line(rows[0]) == "0"
}
