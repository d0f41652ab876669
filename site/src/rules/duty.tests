import ./clock { second }
import ./nest { nest_holding, nest_with }

const peckish = Senses {
  is_door_covered: false,
  is_frightened: false,
  sees_intruder: false,
  has_worm: false,
  is_hungry: true,
}

test "the need grows with the brood, its age and the tides that he remembers" {
  (short, long) = (Memory.new(25 * second), Memory.new(50 * second))
  expect expected_need(Brood { eggs: 40 }, short) == 40 * 2 * 1800
  expect expected_need(Brood { eggs: 20 }, short) == 20 * 2 * 1800
  expect expected_need(Brood { eggs: 40, age: 100 * second }, short) == 40 * 4 * 1800
  expect expected_need(Brood { eggs: 40 }, long) == 40 * 3 * 3600
  expect expected_need(Brood {}, long) == 0
}

test "a hungry father eats when his store exactly meets the need, and not with one egg more" {
  memory = Memory.new(25 * second)
  expect choose(nest_with(3, 50, 100 * second), memory, peckish) == :feed
  expect choose(nest_with(3, 51, 100 * second), memory, peckish) == :carry_air
}

test "a fed father with no eggs stocks his chamber, and then courts" {
  (memory, fed) = (Memory.new(25 * second), Senses { ..peckish, is_hungry: false })
  expect choose(nest_with(1, 0, 0), memory, fed) == :carry_air
  expect choose(nest_with(2, 0, 0), memory, fed) == :court
}

test "he courts with just enough for sixty new eggs, and never with less than two mouthfuls" {
  (tide, wanted) = each((75 * second, 972_000), (32 * second, 276_480), (20 * second, 240_000))
  (memory, fed) = (Memory.new(tide), Senses { ..peckish, is_hungry: false })
  expect choose(nest_holding(wanted - 1), memory, fed) == :carry_air
  expect choose(nest_holding(wanted), memory, fed) == :court
  expect choose(nest_holding(wanted - 1), memory, peckish) == :feed
}

test "danger comes ahead of air" {
  (short, memory) = (nest_with(1, 60, 0), Memory.new(25 * second))
  expect choose(short, memory, Senses { ..peckish, sees_intruder: true }) == :defend
  expect choose(short, memory, Senses { ..peckish, is_frightened: true }) == :hide
}

test "a worm comes ahead of grazing, watching and courting, and of the air that he courts with" {
  nest = each(nest_with(3, 50, 100 * second), nest_with(2, 0, 0), nest_with(1, 0, 0))
  tempted = Senses { ..peckish, has_worm: true, is_hungry: each(true, false) }
  expect choose(nest, Memory.new(25 * second), tempted) == :eat_worm
}

test "the sea, a fright, a crab and air that his eggs need all come ahead of a worm" {
  (stocked, memory) = (nest_with(3, 50, 100 * second), Memory.new(25 * second))
  tempted = Senses { ..peckish, has_worm: true }
  expect choose(stocked, memory, Senses { ..tempted, is_door_covered: true }) == :shelter
  expect choose(stocked, memory, Senses { ..tempted, is_frightened: true }) == :hide
  expect choose(stocked, memory, Senses { ..tempted, sees_intruder: true }) == :defend
  expect choose(nest_with(3, 51, 100 * second), memory, tempted) == :carry_air
}

test "a store that just meets the need has a sixth left after the longest tide he remembers" {
  var nest = nest_with(3, 50, 120 * second)
  expect nest.chamber.oxygen == expected_need(nest.brood, Memory.new(25 * second))
  for _ in 0..25 * second { nest.breathe() }
  expect (nest.brood.eggs, nest.chamber.oxygen) == (50, 60_000)
}
