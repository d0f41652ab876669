pub fn nest_with(mouthfuls: Int, eggs: EggCount, age: Age) -> Nest {
  var nest = Nest.new()
  for _ in 0..mouthfuls { nest.deliver_mouthful() }
  nest.lay(eggs, age: age)
  nest
}

// An empty nest that holds just this much air.
pub fn nest_holding(oxygen: Size, stale: Size = 0) -> Nest {
  var nest = nest_with((oxygen + stale).ceil_div(chamber.mouthful), 0, 0)
  nest.chamber.use_oxygen(stale)
  nest.chamber.release_oxygen(nest.chamber.oxygen - oxygen)
  nest
}

test "nobody lays in a flooded chamber, or on top of another brood" {
  expect nest_with(0, 40, 0).brood.eggs == 0
  var nest = nest_with(1, 40, 0)
  expect not nest.lay(10) and nest.brood.eggs == 40
}

test "a mouthful lasts fifty new eggs twenty seconds, and then they die two a second" {
  var nest = nest_with(1, 50, 0)
  for _ in 0..20 * second { nest.breathe() }
  expect (nest.chamber.oxygen, nest.brood.eggs) == (0, 50)
  for _ in 0..5 * second { nest.breathe() }
  expect (nest.brood.eggs, nest.lost, nest.brood.age) == (40, 10, 20 * second)
}

test "eggs that are about to hatch use twice as much oxygen as new ones" {
  var nest = nest_with(1, 50, ripe_age - 1)
  nest.breathe()
  expect nest.chamber.used == 200 and nest.brood.is_ripe()
}

test "a flood hatches a ripe brood, and is refused one tick earlier" {
  var nest = nest_with(2, 30, ripe_age - 1)
  for _ in 0..100 { nest.flood() }
  expect (nest.chamber.oxygen, nest.hatched) == (240_000, 0)
  nest.breathe()
  for _ in 0..100 { nest.flood() }
  expect (nest.chamber.air(), nest.hatched, nest.brood.eggs) == (0, 30, 0)
  expect nest.chamber.released == 240_000 - 120
}

test "a leak leaves enough air to cover the eggs" {
  var nest = nest_with(3, 30, 0)
  nest.leak(1_000_000)
  expect (nest.chamber.oxygen, nest.chamber.released) == (120_000, 240_000)
}

test "a moment without oxygen kills no egg, however many such moments there have been" {
  var nest = nest_with(1, 50, 0)
  for _ in 0..40 {
    while not nest.is_suffocating() { nest.breathe() }
    nest.breathe()
    nest.deliver_mouthful()
  }

  expect nest.lost == 0
}

test "when the last egg dies, the nest is as if it had no brood" {
  var nest = nest_with(1, 50, 0)
  for _ in 0..45 * second { nest.breathe() }
  expect nest.brood == Brood {} and nest.lost == 50
}

test "a nest with no eggs doesn't ripen, whether it never had any, or they hatched or died" {
  (eggs, age) = each((0, 0), (50, ripe_age), (50, 0))
  var nest = nest_with(1, eggs, age)
  while nest.brood.eggs > 0 {
    nest.flood()
    nest.breathe()
  }

  for _ in 0..ripe_age { nest.breathe() }
  expect nest.brood == Brood {}
}

test "a leak takes fresh and stale air in proportion" {
  var nest = nest_with(4, 50, 0)
  for _ in 0..50 * second { nest.breathe() }
  expect (nest.chamber.oxygen, nest.chamber.stale) == (180_000, 120_000)
  nest.leak(100_000)
  expect (nest.chamber.oxygen, nest.chamber.stale) == (120_000, 80_000)
}

test "the air lasts for just as long as is foretold" (eggs: EggCount, age: Age, spare: u16) {
  var nest = nest_holding(least_pocket + Int(spare) * 13), ticks = 0
  if eggs == 0 {
    expect nest.air_lasts() is none
    return
  }

  nest.lay(eggs, age: age)
  foretold = nest.air_lasts()
  while not nest.is_suffocating() {
    nest.breathe()
    ticks += 1
  }

  expect foretold == ticks
}

test "how long the air lasts allows for growth, and is nothing once a breath is lacking" {
  // These eggs take 2,200 breaths of 88 units, and then 351 of 132.
  expect nest_with(2, 44, 20 * second).air_lasts() == 2551
  var nest = nest_holding(each(0, 199), stale: least_pocket)
  nest.lay(50, age: ripe_age)
  expect nest.air_lasts() == 0
}
