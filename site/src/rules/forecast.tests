import ./clock { second }
import ./mud

// Finds what each tide in the table does at a door the slow way, by living through them.
fn lived_through(now: Tide, door: F32) -> List<Cover> {
  var later = now, passed = 0, covers = List<Cover>()
  while later.number < now.number + 8 {
    if later.level() > door {
      if covers.last()?.number != later.number {
        covers.push(Cover { number: later.number, from: passed, to: passed })
      }

      covers[covers.size - 1].to += 1
    }

    later.step()
    passed += 1
  }

  covers
}

fn foretold(now: Tide, door: F32) -> List<Cover> {
  List
    .filled_by(tides_foretold, k => cover(now, now.number + k, door))
    .filter(one => one.ticks() > 0)
}

fn after(ticks: Int, delays: Int = 0) -> Tide {
  var later = Tide.new(0)
  for _ in 0..ticks { later.step() }
  for _ in 0..delays { later.delay_ebb() }
  later
}

type Delays = Int where 0 <= it <= 3

test "the forecast is true to the tick, at any moment and for any door" (
  ticks: u16,
  delays: Delays,
  more_ticks: u8,
  grains: mud.Height,
) {
  var now = after(ticks, delays: delays)
  for _ in 0..Int(more_ticks) * 20 { now.step() }
  door = F32(grains) / 1000
  expect foretold(now, door) == lived_through(now, door)
}

// The first tide's peak is at 28.195, and it doesn't stand there.
test "the forecast is true around high water, and for doors at the sea's very limits" {
  offset = each(-high_water, -1, 0, 1, 100, 5 * second - 1, 5 * second, high_water - 1)
  now = after(high_water + offset, delays: each(0, 2))
  door = each(F32(-4.001), F32(-4), F32(10), F32(28.19), level_at(1, high_water), now.level())
  expect foretold(now, door) == lived_through(now, door)
}

// The first tide passes a height of 10 at a phase of 1619.6, and again as long before its end.
test "a door hears of the coming high water, a later one or none, and then of the sea's leaving" {
  expect outlook(after(0), 10) == :reaches(1620, 1801)
  expect outlook(after(1619), 10) == :reaches(1, 1801)
  expect outlook(after(1620), 10) == :leaves(1801)
  expect outlook(after(1620, delays: 1), 10) == :leaves(1801 + 15 * second)
  expect outlook(after(3420), 10) == :leaves(1)
  expect outlook(after(3421), 10) is :reaches(_, _)

  // Only the second tide comes this high, and it's the coming one once the first is going out.
  expect outlook(after(0), 31) == :misses_until(2)
  expect outlook(after(high_water + 5 * second), 31) is :reaches(_, _)
  expect outlook(after(2 * period), 31) == :out_of_reach
  expect outlook(after(0), 34) == :out_of_reach
}

test "the last tide in the table counts, and the one after it doesn't" {
  // Tides 10 and 11 reach 29.9 and 29.8, and none from the fourth to the ninth gets to 28.
  var now = after(0)
  while now.number < 3 or now.coming() < 4 { now.step() }
  expect outlook(now, 29.85) == :misses_until(10)
  while now.number < 10 or now.coming() < 11 { now.step() }
  expect cover(now, 18, 29.85).ticks() > 0 and outlook(now, 29.85) == :out_of_reach
}

test "the sea never leaves a door that's below low water, and does leave one that's just at it" {
  now = after(each(0, high_water, period - 1))
  expect outlook(now, -4.001) == :never_leaves
  expect outlook(now, -4) is :reaches(_, _) | :leaves(_)
}
