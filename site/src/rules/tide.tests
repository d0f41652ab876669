// The ticks for which the sea is above a height, from now until the next tide begins.
fn time_above(edit tide: Tide, height: F32) -> Int {
  number = copy tide.number
  var ticks = 0
  while tide.number == number {
    if tide.level() > height { ticks += 1 }
    tide.step()
  }

  ticks
}

test "tides differ, and each shuts a low door for longer than a high one" {
  var tide = Tide.new(0), seen = Set<Int>()
  for _ in 0..10 {
    var same_tide = copy tide
    (low, high) = (time_above(edit tide, 5), time_above(edit same_tide, 15))
    expect 20 * second < high < low < 45 * second
    seen.add(low / second)
  }

  expect seen.size >= 4
}

test "each delay adds fifteen seconds to one tide, up to forty-five" {
  presses = each(1..=5)
  var free = Tide.new(0), held = Tide.new(0)
  for _ in 0..presses { held.delay_ebb() }
  expect time_above(edit held, 10) - time_above(edit free, 10) == min(presses, 3) * 15 * second
  expect time_above(edit held, 10) == time_above(edit free, 10)
}

test "a held tide goes through every state in order" {
  var tide = Tide.new(0), states = List<State>()
  tide.delay_ebb()
  while tide.number == 1 {
    if states.last() != tide.state() { states.push(tide.state()) }
    tide.step()
  }

  expect states == [:low, :rising, :high, :held, :high, :ebbing, :low]
}

test "a delay that's asked for late in high water holds this tide, and not the next" {
  var free = Tide.new(high_water + each(1, 2 * second, 5 * second - 1)), held = copy free
  expect held.state() == :high
  held.delay_ebb()
  expect held.state() == :held
  expect time_above(edit held, 10) - time_above(edit free, 10) == 15 * second
  expect time_above(edit held, 10) == time_above(edit free, 10)
}
