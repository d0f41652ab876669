import ../rules/brood { ripe_age }
import ../rules/memory { Span }
import ../rules/nest { nest_with }

const low_water: F32 = -4
const high_water: F32 = 28

// Otto, for a test that needs a father and no world. He's on his porch, his door is at 88, and each
// tide that he remembers was `tide` ticks long.
pub fn lone_father(nest: Nest, tide: Span = 30 * second, belly: Belly = full_belly) -> Father {
  Father.new("Otto", Burrow { x: 88, bend_y: 28 }, nest, Memory.new(tide), belly)
}

fn live_for(edit father: Father, seconds: Int, sea_level: F32) {
  var ground = Flats.new()
  for _ in 0..seconds * second { father.step(edit ground, sea_level) }
}

test "a starving father stocks the nursery first, and then eats" {
  var father = lone_father(nest_with(1, 50, 120 * second), belly: 0)
  live_for(edit father, 12, low_water)
  expect (father.duty, father.belly, father.timesheet.feeding) == (:carry_air, 0, 0)
  live_for(edit father, 40, low_water)
  expect father.nest.chamber.mouthfuls >= 8 and father.belly > 0 and father.nest.lost == 0
}

test "each mouthful is gulped at the porch, and let go under the dome" {
  var father = lone_father(nest_with(1, 50, 120 * second)), ground = Flats.new()
  for _ in 0..30 * second {
    (had_mouthful, delivered) = (father.has_mouthful(), copy father.nest.chamber.mouthfuls)
    father.step(edit ground, low_water)
    if father.has_mouthful() and not had_mouthful {
      expect father.body.is_on_surface() and father.body.x == 83
    }

    if father.nest.chamber.mouthfuls > delivered { expect father.body.inside > 60 }
  }

  expect father.nest.chamber.mouthfuls >= 5
}

test "no air comes while the door is covered, however badly it's needed" {
  var father = lone_father(nest_with(1, 50, 120 * second))
  live_for(edit father, 20, high_water)
  expect (father.duty, father.nest.chamber.mouthfuls) == (:shelter, 1)
  expect father.nest.lost == 20 and father.nest.chamber.released == 0
}

test "ripe eggs wait for the sea, and then he floods them" {
  var father = lone_father(nest_with(4, 50, ripe_age))
  live_for(edit father, 20, low_water)
  expect father.nest.hatched == 0
  live_for(edit father, 10, high_water)
  expect (father.nest.hatched, father.nest.chamber.air()) == (50, 0)
}

test "after a long tide he expects more, and starts a new timesheet" {
  var father = lone_father(nest_with(9, 20, 120 * second), belly: 0)
  live_for(edit father, 5, low_water)
  expect (father.need(), father.timesheet.feeding) == (20 * 4 * 36 * second, 5 * second)
  live_for(edit father, 40, high_water)
  live_for(edit father, 1, low_water)
  expect (father.need(), father.timesheet.feeding) == (20 * 4 * 48 * second, second)
}

// The worst moment for the door to open is when he has let out nearly all of their air.
test "a flood that the ebb interrupts goes on, and the whole brood hatches" {
  ticks_of_flooding = each(1, 60, 152, 160, 165, 166)
  nest = nest_with(5, 60, ripe_age - 29 * second + ticks_of_flooding)
  var father = lone_father(nest)
  expect father.nest.chamber.oxygen >= father.need()
  live_for(edit father, 29, high_water)
  live_for(edit father, 20, low_water)
  expect (father.nest.hatched, father.nest.lost) == (60, 0)
}

// The ticks that pass at low water until something is true of him.
fn ticks_until(edit father: Father, is_reached: fn(Father) -> Bool, intruder: F32? = none) -> Int {
  var ground = Flats.new(), ticks = 0
  while not is_reached(father) {
    expect ticks < 30 * second
    father.step(edit ground, low_water, intruder: intruder)
    ticks += 1
  }

  ticks
}

// He has eggs that need air, and is on his porch with a mouthful for them.
fn father_with_mouthful() -> Father {
  var father = lone_father(nest_with(1, 50, 120 * second))
  expect ticks_until(edit father, one => one.has_mouthful()) == second / 2
  father
}

test "he drops his mouthful to defend the doorway, and has to gulp another" {
  var father = father_with_mouthful(), ground = Flats.new()
  father.step(edit ground, low_water, intruder: 90)
  expect father.duty == :defend and not father.has_mouthful()
  expect ticks_until(edit father, one => one.has_mouthful()) == second / 2
  expect father.nest.chamber.mouthfuls == 1
}

test "a crab doesn't turn back a father who's already on his way down" {
  var father = father_with_mouthful()
  _ = ticks_until(edit father, one => not one.body.is_on_surface())
  _ = ticks_until(edit father, one => one.nest.chamber.mouthfuls == 2, intruder: 96)
  expect father.timesheet.defending == 0
  _ = ticks_until(edit father, one => one.duty == :defend, intruder: 96)
  expect father.body.is_on_surface()
}

test "a fright costs him his mouthful, and sends him part of the way down for four seconds" {
  var father = father_with_mouthful()
  father.startle()
  live_for(edit father, 4, low_water)
  expect (father.duty, father.body.inside, father.has_mouthful()) == (:hide, 17, false)
  expect ticks_until(edit father, one => one.duty == :carry_air) == 1
}

test "a startle reaches him in the mouth of his burrow, and not deep in it" {
  (depth, is_noticed) = each((F32(10), true), (F32(20), false))
  var father = father_with_mouthful()
  _ = ticks_until(edit father, one => one.body.inside > depth)
  father.startle()
  live_for(edit father, 1, low_water)
  expect (father.duty == :hide) == is_noticed
  live_for(edit father, 1, low_water)
  expect father.nest.chamber.mouthfuls == (if is_noticed { 1 } else { 2 })
}

test "a mouthful that he has when the sea comes is delivered, and half of one isn't" {
  (gulped_for, mouthfuls) = each((second / 2, 2), (second / 2 - 1, 1))
  var father = lone_father(nest_with(1, 50, 120 * second))
  _ = ticks_until(edit father, one => one.gulp == gulped_for)
  live_for(edit father, 5, high_water)
  expect father.nest.chamber.mouthfuls == mouthfuls
}

type Errand = walk_to_porch | swim_down | swim_up | charge_crab | walk_to_food | walk_to_worm

fn ticks_taken(errand: Errand, belly: Belly) -> Int {
  var father = lone_father(nest_with(1, 50, 120 * second), belly: belly)
  match errand {
    :walk_to_porch => {
      father.body.x = 30
      ticks_until(edit father, one => one.gulp > 0)
    }
    :swim_down => {
      father.gulp = gulp_ticks
      ticks_until(edit father, one => one.body.inside > 50)
    }
    :swim_up => {
      father.body = Body { x: 83, inside: 60, heading: -1, facing: -1 }
      ticks_until(edit father, one => one.body.inside < 10)
    }
    :charge_crab => ticks_until(edit father, one => one.is_confronting(160), intruder: 160)
    :walk_to_food => {
      (father.nest, father.pasture) = (nest_with(9, 10, 0), 120)
      ticks_until(edit father, one => one.body.x == 120)
    }
    :walk_to_worm => {
      (father.nest, father.body.x) = (nest_with(9, 10, 0), 30)
      father.receive_worm()
      ticks_until(edit father, one => one.chewed() > 0)
    }
  }
}

test "a starving father takes about a third longer over each errand" {
  errand = Errand.all[each(0..Errand.all.size)]
  (fed, starving) = (ticks_taken(errand, full_belly / 2), ticks_taken(errand, 0))
  expect 125 <= starving * 100 / fed <= 140
}

test "hunger keeps him from courting, and a meal goes on until he's nearly full" {
  var father = lone_father(nest_with(3, 0, 0), belly: full_belly * 70 / 100)
  expect ticks_until(edit father, one => one.duty == :court) == 1
  expect ticks_until(edit father, one => one.duty == :feed) == 1
  _ = ticks_until(edit father, one => one.duty != :feed)
  expect (father.duty, father.belly * 100 / full_belly) == (:court, 95)
}

test "after the longest tide that he can count, he carries eighteen mouthfuls and then courts" {
  var father = lone_father(nest_with(0, 0, 0), tide: 120 * second), ground = Flats.new()
  while father.duty != :court and father.ticks < 180 * second {
    father.step(edit ground, low_water)
  }

  expect (father.duty, father.nest.chamber.mouthfuls) == (:court, 18)
  expect father.receive_eggs(60)
}

test "a store that just meets the need sees the eggs through the longest tide that he remembers" {
  age = each(100 * second, ripe_age - 25 * second, ripe_age - second, ripe_age)
  var father = lone_father(nest_with(3, 50, age), tide: 25 * second)
  expect father.nest.chamber.oxygen == father.need()
  live_for(edit father, 25, high_water)
  expect father.nest.lost == 0 and father.nest.brood.eggs + father.nest.hatched == 50
}

test "he goes down to the dome before he lets any air out" {
  var father = lone_father(nest_with(4, 50, ripe_age)), ground = Flats.new()
  while father.nest.chamber.released == 0 { father.step(edit ground, high_water) }
  expect father.body.inside > father.burrow.route(ground).length()
}

test "he chooses no pasture that's under water" {
  var father = lone_father(nest_with(9, 10, 0), belly: 0), ground = Flats.new()
  sea_level = ground.height_at(88) - 0.1
  father.body.x = 75
  for _ in 0..10 * second {
    father.step(edit ground, sea_level)
    if father.pasture is some(x) { expect ground.height_at(x) > sea_level }
  }

  expect father.belly > 0
}

test "the timesheet counts each tick under its own job, and leaves out hiding and keeping watch" {
  var father = lone_father(nest_with(1, 50, 0), belly: full_belly * 72 / 100), ground = Flats.new()
  var duties = List<Duty>()
  father.startle()
  for ticks in 0..60 * second {
    father.step(edit ground, low_water, intruder: if ticks < 6 * second { 96 } else { none })
    duties.push(father.duty)
  }

  expect [Duty.hide, :defend, :carry_air, :feed, :rest].all(job => duties.has(job))
  expect father.timesheet == Timesheet {
    feeding: duties.count(job => job == :feed),
    defending: duties.count(job => job == :defend),
    stocking: duties.count(job => job == :carry_air),
  }
}

// The flats with a mound at this place, and a sea that stops just short of the door.
fn flooded_slope(mound_x: F32) -> (Flats, F32) {
  var ground = Flats.new()
  for _ in 0..2 * second { ground.shape(mound_x, 1) }
  (ground, ground.height_at(88) - 0.1)
}

test "he leaves a pasture that the sea has covered since he chose it, and eats at a dry one" {
  var father = lone_father(nest_with(9, 10, 0), belly: 0)
  (slope, sea_level) = flooded_slope(98)
  var ground = slope
  father.pasture = 78
  for _ in 0..10 * second {
    belly = copy father.belly
    father.step(edit ground, sea_level)
    if father.belly > belly { expect ground.height_at(father.body.x) > sea_level }
  }

  expect father.belly > 0
}

test "if the sea is over his porch and not his door, he climbs out of it to gulp" {
  var father = lone_father(nest_with(1, 50, 120 * second))
  (slope, sea_level) = flooded_slope(98)
  var ground = slope
  expect sea_level > ground.height_at(father.burrow.porch()) + 3
  for _ in 0..15 * second {
    gulp = copy father.gulp
    father.step(edit ground, sea_level)
    if father.gulp > gulp { expect ground.height_at(father.body.x) > sea_level }
  }

  expect father.nest.chamber.mouthfuls >= 4
}

test "he charges a crab on either side, stops twelve units short, and faces it" {
  (crab_x, side) = each((F32(120), F32(1)), (F32(50), F32(-1)))
  var father = lone_father(nest_with(9, 10, 0)), ground = Flats.new()
  for _ in 0..3 * second { father.step(edit ground, low_water, intruder: crab_x) }
  expect 11 < (crab_x - father.body.x) * side <= 12 and father.body.heading == side
}

// His eggs have all the air that they need, and he's on his porch with a worm in front of him.
fn father_with_worm(belly: Belly) -> Father {
  var father = lone_father(nest_with(9, 10, 0), belly: belly)
  father.receive_worm()
  father
}

// He burns a unit in each of the sixty ticks, and the last goes after he has swallowed.
test "a worm takes a second, counts as food, and gives half a belly or as much as fits" {
  (before, after) = each((0, 4499), (1000, 5440), (4558, 8998), (4560, 8999), (9000, 8999))
  var father = father_with_worm(before)
  expect ticks_until(edit father, one => not one.has_worm()) == second
  expect (father.belly, father.timesheet.feeding) == (after, second)
}

test "a father who's interrupted at his last bite gains nothing, and has to begin again" {
  interruption = each(Duty.hide, Duty.defend, Duty.carry_air)
  var father = father_with_worm(full_belly / 4)
  _ = ticks_until(edit father, one => one.chewed() == second - 1)
  if interruption == :hide { father.startle() }

  // These eggs lack one mouthful, and use it too slowly to call him away a second time.
  if interruption == :carry_air { father.nest = nest_with(1, 15, 120 * second) }
  intruder: F32? = if interruption == :defend { 90 } else { none }
  expect ticks_until(edit father, one => one.duty == interruption, intruder: intruder) == 1
  _ = ticks_until(edit father, one => one.chewed() == 1)
  expect father.has_worm() and father.belly < full_belly / 4
  expect ticks_until(edit father, one => not one.has_worm()) == second - 1
  expect father.belly > full_belly / 2
}

test "a worm waits until he has carried all the air that his eggs need" {
  var father = father_with_mouthful()
  father.receive_worm()
  _ = ticks_until(edit father, one => one.duty != :carry_air)
  expect father.duty == :eat_worm and father.nest.chamber.oxygen >= father.need()
  _ = ticks_until(edit father, one => not one.has_worm())
  expect father.belly == full_belly - 1
}

test "he drops a mouthful that's only for courting, and comes back up for a worm" {
  var father = lone_father(nest_with(1, 0, 0))
  _ = ticks_until(edit father, one => one.body.inside > 30)
  father.receive_worm()
  expect ticks_until(edit father, one => one.duty == :eat_worm and not one.has_mouthful()) == 1
  _ = ticks_until(edit father, one => one.chewed() > 0)
  expect father.body.is_on_surface() and father.nest.chamber.mouthfuls == 1
}

test "he lands and turns to the worm before he begins on it" {
  var father = father_with_worm(full_belly)
  father.body.x = 85
  father.body.leap(12)
  expect ticks_until(edit father, one => one.chewed() > 0) > 45
  expect (father.body.x, father.body.lift, father.body.heading) == (83, 0, 1)
}

test "one tick of sea washes a worm away, even at his last bite, and none can be tossed into it" {
  var father = father_with_worm(full_belly / 4), ground = Flats.new()
  _ = ticks_until(edit father, one => one.chewed() == second - 1)
  father.step(edit ground, high_water)
  father.receive_worm()
  expect not father.has_worm() and father.belly == full_belly / 4 - second

  // The next worm takes a whole second too.
  father.step(edit ground, low_water)
  father.receive_worm()
  _ = ticks_until(edit father, one => one.chewed() == 1)
  expect ticks_until(edit father, one => not one.has_worm()) == second - 1
}

test "if the sea is over his porch and not his door, he climbs out of it to eat a worm" {
  var father = father_with_worm(0)
  (slope, sea_level) = flooded_slope(98)
  var ground = slope
  for _ in 0..2 * second {
    father.step(edit ground, sea_level)
    if father.chewed() > 0 { expect father.body.x == 88 }
  }

  expect not father.has_worm() and father.belly > full_belly * 49 / 100
}

test "even a starving father with the hungriest brood finds an unbroken second between mouthfuls" {
  var father = lone_father(nest_with(each(1..=5), 60, ripe_age), belly: 0), ground = Flats.new()
  father.receive_worm()
  for _ in 0..60 * second {
    is_short = father.need() > father.nest.chamber.oxygen
    father.step(edit ground, low_water)
    if is_short { expect father.duty == :carry_air and father.chewed() == 0 }
  }

  expect not father.has_worm() and father.nest.lost == 0
}
