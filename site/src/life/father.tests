import ../rules/brood { ripe_age }
import ../rules/nest { nest_with }

const low_water: F32 = -4
const high_water: F32 = 28

fn father_of(nest: Nest, belly: Belly) -> Father {
  Father.new("Otto", Burrow { x: 88, bend_y: 28 }, nest, Memory.new(30 * second), belly)
}

fn live_for(edit father: Father, seconds: Int, sea_level: F32) {
  var ground = Flats.new()
  for _ in 0..seconds * second { father.step(edit ground, sea_level) }
}

test "a starving father stocks the nursery first, and then eats" {
  var father = father_of(nest_with(1, 50, 120 * second), 0)
  live_for(edit father, 12, low_water)
  expect (father.duty, father.belly, father.timesheet.feeding) == (:carry_air, 0, 0)
  live_for(edit father, 40, low_water)
  expect father.nest.chamber.mouthfuls >= 8 and father.belly > 0 and father.nest.lost == 0
}

test "each mouthful is gulped at the porch, and let go under the dome" {
  var father = father_of(nest_with(1, 50, 120 * second), full_belly), ground = Flats.new()
  for _ in 0..30 * second {
    (had_mouthful, delivered) = (father.has_mouthful(), copy father.nest.chamber.mouthfuls)
    father.step(edit ground, low_water)
    if father.has_mouthful() and not had_mouthful {
      expect father.body.is_on_surface() and father.body.x == 83
    }

    if father.nest.chamber.mouthfuls > delivered { expect father.body.inside > 60 }
  }

  expect father.nest.chamber.mouthfuls >= 5
}

test "no air comes while the door is covered, however badly it's needed" {
  var father = father_of(nest_with(1, 50, 120 * second), full_belly)
  live_for(edit father, 20, high_water)
  expect (father.duty, father.nest.chamber.mouthfuls) == (:shelter, 1)
  expect father.nest.lost == 20 and father.nest.chamber.released == 0
}

test "ripe eggs wait for the sea, and then he floods them" {
  var father = father_of(nest_with(4, 50, ripe_age), full_belly)
  live_for(edit father, 20, low_water)
  expect father.nest.hatched == 0
  live_for(edit father, 10, high_water)
  expect (father.nest.hatched, father.nest.chamber.air()) == (50, 0)
}

test "after a long tide he expects more, and starts a new timesheet" {
  var father = father_of(nest_with(9, 20, 120 * second), 0)
  live_for(edit father, 5, low_water)
  expect (father.need(), father.timesheet.feeding) == (20 * 4 * 36 * second, 5 * second)
  live_for(edit father, 40, high_water)
  live_for(edit father, 1, low_water)
  expect (father.need(), father.timesheet.feeding) == (20 * 4 * 48 * second, second)
}

// Six eggs used to suffocate if the door opened when he had let out nearly all of their air.
test "a flood that the ebb interrupts goes on, and the whole brood hatches" {
  ticks_of_flooding = each(1, 60, 152, 160, 165, 166)
  nest = nest_with(5, 60, ripe_age - 29 * second + ticks_of_flooding)
  var father = father_of(nest, full_belly)
  expect father.nest.chamber.oxygen >= father.need()
  live_for(edit father, 29, high_water)
  live_for(edit father, 20, low_water)
  expect (father.nest.hatched, father.nest.lost) == (60, 0)
}
