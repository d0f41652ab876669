// The ticks for which the sea is above a height, from now until the next tide begins.
fn time_above(edit tide: Tide, height: F32) -> Int {
  number = copy tide.number
  var ticks = 0
  while tide.number == number {
    if tide.level() > height { ticks += 1 }
    tide.step()
  }

  ticks
}

test "tides differ, and each shuts a low door for longer than a high one" {
  var tide = Tide.new(0), seen = Set<Int>()
  for number in 1..=40 {
    var same_tide = copy tide
    (low, high) = (time_above(edit tide, 5), time_above(edit same_tide, 15))
    expect high < low
    if kind_of(number) != :ordinary { continue }
    expect 20 * second < high and low < 45 * second
    seen.add(low / second)
  }

  expect seen.size >= 4
}

test "each tide is an ordinary one, changed by its place in the cycle of eight" {
  rises: [F32; 8] = [0, 3, 3, 0, -8, -16, -16, -8]
  extra_seconds = [0, 15, 15, 0, 0, 0, 0, 0]
  var tide = Tide.new(0)
  for number in 1..=24 {
    expect tide.level() == -4
    var highest = low_level, ticks = 0
    while tide.number == number {
      (highest, ticks) = (max(highest, tide.level()), ticks + 1)
      tide.step()
    }

    place = (number - 1) % 8
    usual_stand = if number == 1 { 0 } else { (random(number) * 7).to_int_clamped() }
    expect (highest - (26.5 + 4 * random(number + 1000)) - rises[place]).abs() < 0.001
    expect ticks == (84 + usual_stand + extra_seconds[place]) * second
  }
}

test "each delay adds fifteen seconds to one tide, up to forty-five" {
  presses = each(1..=5)
  var free = Tide.new(0), held = Tide.new(0)
  for _ in 0..presses { held.delay_ebb() }
  expect time_above(edit held, 10) - time_above(edit free, 10) == min(presses, 3) * 15 * second
  expect time_above(edit held, 10) == time_above(edit free, 10)
}

test "a held tide goes through every state in order" {
  var tide = Tide.new(0), states = List<State>()
  tide.delay_ebb()
  while tide.number == 1 {
    if states.last() != tide.state() { states.push(tide.state()) }
    tide.step()
  }

  expect states == [:low, :rising, :high, :held, :high, :ebbing, :low]
}

test "a delay that's asked for late in high water holds this tide, and not the next" {
  var free = Tide.new(high_water + each(1, 2 * second, 5 * second - 1)), held = copy free
  expect held.state() == :high
  held.delay_ebb()
  expect held.state() == :held
  expect time_above(edit held, 10) - time_above(edit free, 10) == 15 * second
  expect time_above(edit held, 10) == time_above(edit free, 10)
}

test "the coming high water is this tide's until the sea is going out, however long it's held" {
  var tide = Tide.new(0), is_going_out = false
  for _ in 0..each(0, 3) { tide.delay_ebb() }
  while tide.number == 1 {
    if tide.state() == :ebbing { is_going_out = true }
    expect tide.coming() == (if is_going_out { 2 } else { 1 })
    tide.step()
  }

  expect tide.coming() == 2 and tide.coming_height().to_fixed(1) == "31.9"
}
