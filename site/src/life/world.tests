import ../rules/mud
import ../rules/tide { period }
import ./burrow
import ./colony { bram, kip, mungo, otto, silas, wade }
import ./father { Belly, full_belly }
import ./shore

// ## Running a world

pub fn run_for(edit world: World, ticks: Int) {
  for _ in 0..ticks { world.step() }
}

// Runs until the world is this many ticks old.
pub fn run_to(edit world: World, ticks: Int) { run_for(edit world, ticks - world.ticks) }

// Runs to the end of this tide, and returns the number of broods that were laid short of oxygen.
fn finish_tide(edit world: World) -> Int {
  number = copy world.tide.number
  var short_broods = 0
  while world.tide.number == number {
    laid = world.fathers.map(father => father.nest.laid)
    world.step()
    for host, father in world.fathers {
      if father.nest.laid > laid[host] and father.nest.chamber.oxygen < father.need() {
        short_broods += 1
      }
    }
  }

  short_broods
}

// A world that has been left alone for this many ticks.
fn at_tick(ticks: Int) -> World {
  var world = World.new()
  run_for(edit world, ticks)
  world
}

// A world that has been left alone until this tide begins.
pub fn at_start_of_tide(number: Int) -> World {
  var world = World.new()
  while world.tide.number < number { world.step() }
  world
}

fn total_lost(world: World) -> Int { world.fathers.sum(father => father.nest.lost) }

// For each father, the eggs that have hatched and been lost, his mouthfuls in all, and his belly.
fn books(world: World) -> List<(Size, Size, Size, Belly)> {
  world.fathers.map(one => (one.nest.hatched, one.nest.lost, one.nest.chamber.mouthfuls, one.belly))
}

// ## Left alone

test "every visit begins at low water, with six fathers and five broods under way" {
  world = World.new()
  expect world.tide.state() == :low
  expect world.fathers.map(father => father.nest.brood.eggs) == [44, 50, 56, 0, 52, 48]
}

test "left alone, every father raises brood after brood, and spring tides cost a few eggs" {
  set_time_limit(2m)
  var world = World.new(each(1..=3)), lost_in_springs = 0
  for number in 1..=24 {
    lost_before = total_lost(world)
    expect finish_tide(edit world) == 0
    if number % 8 is 2 | 3 { lost_in_springs += total_lost(world) - lost_before }
  }

  (laid, lost) = (world.fathers.sum(father => father.nest.laid), total_lost(world))
  expect 2 * laid <= 100 * lost <= 10 * laid and 10 * lost_in_springs >= 9 * lost
  for father in world.fathers { expect father.nest.hatched >= 250 }
  expect world.crowd.all(wanderer => 0 < wanderer.body.x < flats.width)
}

test "left alone, the colony reaches tide 25 with just these books" {
  set_time_limit(2m)
  expect books(at_start_of_tide(25)) == [
    (380, 24, 174, 2883), (382, 0, 176, 6177), (468, 7, 181, 7932), (376, 46, 175, 4786),
    (353, 24, 199, 7140), (326, 28, 193, 7086),
  ]
}

test "a courting father gets one visitor, who lays and goes back to the flats" {
  var world = World.new(), steps = List<crowd.Step>()
  for _ in 0..26 * second {
    world.step()
    visits = world.crowd.filter_map(wanderer => wanderer.visit)
    expect visits.size <= 1
    if visits.first() is some(visit) and steps.last() != visit.step { steps.push(visit.step) }
  }

  expect steps == [:approach, :descend, :lay, :leave]
  expect 40 <= world.fathers[mungo].nest.brood.eggs <= 60
  expect world.crowd.all(wanderer => wanderer.visit is none and wanderer.body.nearness < 1)
}

test "no female comes to a father who's kept from courting" {
  var world = World.new()
  for _ in 0..20 * second {
    world.fathers[mungo].startle()
    world.step()
    expect world.crowd.all(wanderer => wanderer.visit is none)
  }
}

test "every egg that hatches becomes a fry, which leaves by the door and stays in the water" {
  var world = World.new()
  run_for(edit world, 42 * second)
  fry = world.traces.drifters.filter(one => one.kind == :fry)
  expect fry.size == 56 + 48 and fry.size == world.fathers.sum(father => father.nest.hatched)
  expect fry.all(one => world.flats.height_at(one.at.x) < -one.at.y < world.tide.level())
  run_for(edit world, 30 * second)
  expect not world.traces.drifters.any(one => one.kind == :fry)
}

test "a neap that misses a door isn't remembered, and ripe eggs wait for the next tide" {
  var world = at_start_of_tide(7)
  was = copy world.fathers[wade]
  expect was.nest.brood.is_ripe()
  while world.tide.number == 7 {
    world.step()
    expect world.fathers[wade].duty != :flood
  }

  now = copy world.fathers[wade]
  expect now.nest.brood == was.nest.brood and now.memory.tides == was.memory.tides
  expect now.nest.chamber.used - was.nest.chamber.used > 4 * was.nest.brood.eggs * period
  _ = finish_tide(edit world)
  expect world.fathers[wade].nest.hatched == was.nest.hatched + was.nest.brood.eggs
}

test "the algae grow back fastest where the world's own sea is" {
  var world = World.new()
  for _ in 0..3 * second {
    world.flats.graze(2)
    world.flats.graze(222)
  }

  run_for(edit world, 5 * second)
  expect world.flats.algae_at(2) > 0.06 and world.flats.algae_at(222) < 0.03
}

// ## Startles and taps

test "a startle scatters those who are near, and costs a father his mouthful" {
  var world = World.new()
  while not world.fathers[silas].has_mouthful() { world.step() }
  world.startle(vec2(150, -18))
  run_for(edit world, 3 * second)
  expect world.fathers[silas].duty == :hide and world.fathers[silas].nest.chamber.mouthfuls == 1
  expect world.fathers[bram].duty != :hide
  expect world.crabs.map(crab => crab.risen) == [1, 0, 1]
  expect not world.crowd.any(
    wanderer => wanderer.body.nearness > 0.6 and 135 < wanderer.body.x < 165
  )
}

test "a startle is felt just as far in the air as along the mud, and no farther" {
  (offset, is_felt) = each((F32(35), true), (F32(37), false))
  direction = each(vec2(1, 0), vec2(0, -1))
  var world = World.new()
  x = copy world.fathers[silas].body.x
  world.startle(vec2(x, -world.flats.height_at(x)) + direction * offset)
  world.step()
  expect (world.fathers[silas].duty == :hide) == is_felt
}

test "a startle makes the near part of the crowd leap, and leaves the rest alone" {
  var world = World.new()
  world.startle(vec2(40, -15))
  leaping = world.crowd.filter(wanderer => wanderer.body.climb > 0)
  expect leaping.size >= 3 and leaping.all(wanderer => wanderer.body.x < 76)
}

test "a place belongs to a father if it's under the mud, between his shaft and his dome" {
  world = World.new()
  expect [26.5, 54, 55.5, 102, 199].map(x => world.owner_of(vec2(F32(x), 20)))
    == [bram, bram, otto, kip, wade]
  expect [vec2(25, 20), vec2(201, 20), vec2(88, -8)].all(at => world.owner_of(at) is none)
}

// ## Delaying the ebb

test "a long delay of the ebb costs eggs, but the fathers learn from it" {
  var world = World.new(), losses = List<Int>()
  for number in 1..=4 {
    lost_before = total_lost(world)
    for _ in 0..2 { world.delay_ebb() }
    while world.tide.number == number { world.step() }
    losses.push(total_lost(world) - lost_before)
  }

  expect losses[0] > 40 and losses[2] + losses[3] < losses[0] / 4
}

test "when every ebb is long delayed, no brood is laid short, and few eggs die after the first" {
  set_time_limit(2m)
  var world = World.new(), short_broods = 0, lost_at_first = 0
  for number in 1..=25 {
    for _ in 0..3 { world.delay_ebb() }
    short_broods += finish_tide(edit world)
    if number == 1 { lost_at_first = total_lost(world) }
  }

  expect total_lost(world) - lost_at_first < 80 and short_broods == 0
  for father in world.fathers { expect father.nest.hatched >= 200 }
}

// ## Shaping the mud

test "no brood is laid short behind a door that's dug in every tide" {
  set_time_limit(2m)
  var world = World.new()
  for _ in 0..25 {
    for _ in 0..2 * second {
      world.shape(88, -1)
      world.step()
    }

    expect finish_tide(edit world) == 0
  }
}

test "a father whose door is piled higher comes to expect shorter tides" {
  var raised = World.new(), plain = World.new()
  for _ in 0..5 {
    for _ in 0..second { raised.shape(59, 1) }
    run_for(edit raised, period)
    run_for(edit plain, period)
  }

  expect raised.fathers[otto].memory.expected_tide()
    < plain.fathers[otto].memory.expected_tide() - 5 * second
}

// Both tides are longer than any that Otto remembers, and the second outlasts his oxygen.
test "a brood hatches if digging has its father begin the flood just as the sea leaves" {
  (ticks_of_digging, lost) = each((46, 0), (68, 3))
  var world = World.new()
  for _ in 0..ticks_of_digging {
    world.shape(59, -1)
    world.step()
  }

  while world.tide.number == 1 { world.step() }
  expect (world.fathers[otto].nest.hatched, world.fathers[otto].nest.lost) == (50 - lost, lost)
}

test "the lowest that mud can be is over every dome, and the highest is under the horizon" {
  for father in World.new().fathers {
    expect F32(-mud.lowest) / 1000 < father.burrow.dome_center().y - burrow.dome_radii.y
  }

  expect F32(-mud.highest) / 1000 > shore.horizon
}

// ## Worms

test "Wade eats a worm in the first three seconds, and nobody else does anything differently" {
  var world = World.new(), plain = World.new()
  expect world.fathers[wade].belly == full_belly * 45 / 100
  world.toss_worm(wade)
  for ticks in 0..3 * second {
    world.step()
    plain.step()
    expect (world.fathers[wade].duty == :eat_worm) == (ticks < second)
    expect world.fathers[..wade] == plain.fathers[..wade]
    expect world.crabs == plain.crabs
    expect world.crowd.map(one => one.body) == plain.crowd.map(one => one.body)
  }

  expect not world.fathers[wade].has_worm() and world.fathers[wade].belly == full_belly * 93 / 100
}

test "Mungo leaves his courting for a worm that he hardly has room for, and then goes back to it" {
  var world = at_tick(3 * second)
  expect world.fathers[mungo].duty == :court and world.fathers[mungo].belly > full_belly * 90 / 100
  world.toss_worm(mungo)
  while world.fathers[mungo].has_worm() and world.ticks < 6 * second {
    world.step()
    expect world.fathers[mungo].duty == :eat_worm
  }

  expect world.fathers[mungo].belly == full_belly - 1
  run_to(edit world, 6 * second)
  expect world.fathers[mungo].duty == :court
}

test "three tosses at once are one worm, and there can be another once it's eaten" {
  var world = World.new()
  for _ in 0..3 { world.toss_worm(wade) }
  expect world.fathers[wade].belly == full_belly * 45 / 100
  run_for(edit world, 3 * second)
  expect world.fathers[wade].belly == full_belly * 93 / 100
  world.toss_worm(wade)
  expect world.fathers[wade].has_worm()
}

test "a worm lies whole while Wade hides, and he eats it when he comes out" {
  var world = World.new()
  world.toss_worm(wade)
  run_for(edit world, second / 2)
  world.startle(world.fathers[wade].burrow.door(world.flats))
  run_for(edit world, 7 * second / 2)
  hiding = copy world.fathers[wade]
  expect hiding.duty == :hide and hiding.has_worm() and hiding.chewed() == 0
  expect hiding.belly == full_belly * 45 / 100 - 4 * second
  run_for(edit world, 4 * second)
  expect not world.fathers[wade].has_worm()
  expect world.fathers[wade].belly == full_belly * 95 / 100 - 8 * second
}

test "Wade goes on defending until the crab has left, and then eats his worm" {
  var world = at_tick(29 * second / 2)
  expect world.fathers[wade].duty == :defend
  world.toss_worm(wade)
  while world.crabs.any(crab => crab.victim() == wade) {
    world.step()
    expect world.fathers[wade].duty == :defend and world.fathers[wade].has_worm()
  }

  expect world.ticks > 15 * second
  while world.fathers[wade].has_worm() and world.ticks < 18 * second {
    world.step()
    expect world.fathers[wade].duty == :eat_worm
  }

  expect world.fathers[wade].belly == full_belly - 1
}

test "the sea takes Kip's worm before he can eat it, and the ebb doesn't bring it back" {
  var world = at_tick(49 * second / 2), has_been_covered = false
  world.toss_worm(kip)
  while not has_been_covered or world.fathers[kip].is_shut_in() {
    belly = copy world.fathers[kip].belly
    world.step()
    has_been_covered =
      has_been_covered or world.fathers[kip].burrow.is_covered(world.flats, world.tide.level())
    expect world.fathers[kip].has_worm() == not has_been_covered
    expect world.fathers[kip].belly == belly - 1
  }

  for _ in 0..10 * second {
    world.step()
    expect not world.fathers[kip].has_worm() and world.fathers[kip].duty != :eat_worm
  }
}

test "a worm can be tossed to just the doors that the sea isn't over, all through a tide" {
  var world = World.new()
  while world.tide.number == 1 {
    world.step()
    for father in world.fathers {
      expect father.can_receive_worm()
        == not father.burrow.is_covered(world.flats, world.tide.level())
    }
  }
}

test "fathers who are tossed every worm that they can be still keep their eggs alive" {
  var world = World.new()
  while world.tide.number == 1 {
    for host in 0..world.fathers.size { world.toss_worm(host) }
    world.step()
  }

  expect total_lost(world) == 0
  for father in world.fathers { expect father.belly > full_belly / 2 }
}

// ## Everything together

test "a worm, digging, a startle and two delays bring the colony to tide 9 with just these books" {
  set_time_limit(2m)
  var world = World.new()
  world.toss_worm(wade)
  for _ in 0..60 {
    world.shape(88, -1)
    world.step()
  }

  run_to(edit world, 600)
  world.startle(world.fathers[silas].burrow.door(world.flats))
  run_to(edit world, 2400)
  for _ in 0..2 { world.delay_ebb() }
  while world.tide.number < 9 { world.step() }
  expect world.ticks == 45_480
  expect books(world) == [
    (96, 5, 62, 3753), (162, 0, 71, 7458), (155, 0, 63, 5991), (74, 37, 52, 7683),
    (56, 46, 56, 7692), (154, 0, 68, 7179),
  ]
}

type Meddling = pile(u8) | dig(u8) | startle(u8) | toss(u8) | delay | wait(u8)

fn meddle(edit world: World, meddling: Meddling) {
  match meddling {
    :pile(x) => for _ in 0..3 * second { world.shape(F32(x), 1) }
    :dig(x) => for _ in 0..3 * second { world.shape(F32(x), -1) }
    :startle(x) => world.startle(vec2(F32(x), -15))
    :toss(host) => world.toss_worm(Int(host) % world.fathers.size)
    :delay => world.delay_ebb()
    :wait(ticks) => run_for(edit world, Int(ticks) * 4)
  }
}

test "whatever the viewer does, everyone stays on the flats or in a burrow" (
  deeds: [Meddling; 12],
) {
  set_time_limit(2m)
  var world = World.new()
  for deed in deeds {
    meddle(edit world, deed)
    run_for(edit world, second)
    for body in world.fathers.map(one => one.body) + world.crowd.map(one => one.body) {
      expect 0 < body.x < flats.width and 0 <= body.inside < 100 and 0.4 < body.nearness <= 1
    }
  }
}
