import ../rules/tide { period }

pub fn run_for(edit world: World, ticks: Int) {
  for _ in 0..ticks { world.step() }
}

test "a courting father gets one visitor, who lays and goes back to the flats" {
  var world = World.new(), steps = List<crowd.Step>()
  for _ in 0..26 * second {
    world.step()
    visits = world.crowd.filter_map(wanderer => wanderer.visit)
    expect visits.size <= 1
    if visits.first() is some(visit) and steps.last() != visit.step { steps.push(visit.step) }
  }

  expect steps == [:approach, :descend, :lay, :leave]
  expect 40 <= world.fathers[3].nest.brood.eggs <= 60
  expect world.crowd.all(wanderer => wanderer.visit is none and wanderer.body.nearness < 1)
}

test "left alone, every father raises brood after brood and loses no eggs" {
  set_time_limit(2m)
  var world = World.new(each(1..=3))
  run_for(edit world, 15 * period)
  for father in world.fathers { expect father.nest.hatched > 120 and father.nest.lost == 0 }
  expect world.crowd.all(wanderer => 0 < wanderer.body.x < flats.width)
}

test "every egg that hatches becomes a fry, which leaves by the door and stays in the water" {
  var world = World.new()
  run_for(edit world, 42 * second)
  fry = world.traces.drifters.filter(one => one.kind == :fry)
  expect fry.size == 56 + 48 and fry.size == world.fathers.sum(father => father.nest.hatched)
  expect fry.all(one => world.flats.height_at(one.at.x) < -one.at.y < world.tide.level())
  run_for(edit world, 30 * second)
  expect not world.traces.drifters.any(one => one.kind == :fry)
}
