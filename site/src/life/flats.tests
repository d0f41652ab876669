fn use_tool(edit flats: Flats, x: F32, lift: F32, seconds: Int) {
  for ticks in 0..seconds * 60 {
    flats.shape(x, lift)
    flats.step(0, ticks)
  }
}

test "piling raises the mud under the tool, lowers it nearby, and leaves the rest" {
  var flats = Flats.new()
  use_tool(edit flats, 100, 1, 1)
  expect flats.height_at(100) > natural_height(100) + 5
  expect flats.height_at(118) < natural_height(118) - 1
  expect abs(flats.height_at(150) - natural_height(150)) < 0.01
}

test "digging leaves a hollow between two ridges" {
  var flats = Flats.new()
  use_tool(edit flats, 100, -1, 1)
  expect flats.height_at(100) < natural_height(100) - 5
  expect flats.height_at(82) > natural_height(82) + 1
}

test "a tool can be used anywhere, even beyond the world's ends" {
  (x, lift) = (each(-500.0, 0.0, 224.0, 1e30), each(-1.0, 1.0))
  var flats = Flats.new()
  use_tool(edit flats, F32(x), F32(lift), 5)
  expect flats.mud.heights.sum() == Flats.new().mud.heights.sum()
}

test "a mound outlasts a tide, and has mostly settled in a quarter of an hour" {
  var flats = Flats.new()
  use_tool(edit flats, 100, 1, 2)
  mound = flats.height_at(100) - natural_height(100)
  use_tool(edit flats, 100, 0, 84)
  expect flats.height_at(100) - natural_height(100) > mound / 3
  use_tool(edit flats, 100, 0, 816)
  expect flats.height_at(100) - natural_height(100) < mound / 5
}

test "grazed algae grow back faster under water" {
  var flats = Flats.new()
  for _ in 0..300 {
    flats.graze(30)
    flats.graze(170)
  }

  expect flats.algae_at(30) == 0 and flats.algae_at(170) == 0
  for ticks in 0..1800 { flats.step(10, ticks) }
  expect flats.algae_at(30) > 0.4 and 0 < flats.algae_at(170) < 0.2
}

test "a mound that's too steep slides at once" {
  var flats = Flats.new()
  flats.mud.shift(50, 9000)
  for _ in 0..30 { flats.step(0, 1) }
  for left in 0..column_count - 1 {
    expect (flats.mud.heights[left] - flats.mud.heights[left + 1]).abs() < 2000
  }
}

// Flats that are level at one height up to x, and at another beyond it. The heights are in grains.
pub fn two_terraces(left: mud.Height, x: F32, right: mud.Height) -> Flats {
  Flats { ..Flats.new(), mud: Mud.new(column => if x_of(column) < x { left } else { right }) }
}
