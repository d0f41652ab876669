import ../life/colony { bram, kip, otto, silas, wade }
import ../life/father { lone_father }
import ../life/flats { Flats }
import ../life/world { World, at_start_of_tide, run_for }
import ../rules/brood { EggCount, ripe_age }
import ../rules/duty { oxygen_to_court }
import ../rules/memory { Span }
import ../rules/nest { nest_holding, nest_with }

test "springs and neaps are named, and other tides are only numbered" {
  expect List.filled_by(10, k => tide_title(k + 1)).join(", ")
    == "1, 2 (spring), 3 (spring), 4, 5, 6 (neap), 7 (neap), 8, 9, 10 (spring)"
}

test "a brood is described by its size and its stage" {
  expect describe(Brood {}) == "No eggs"
  expect describe(Brood { eggs: 1 }) == "1 egg, newly laid"
  expect describe(Brood { eggs: 40, age: ripe_age - 1 }) == "40 eggs, wriggling"
  expect describe(Brood { eggs: 40, age: ripe_age }) == "40 eggs, ready to hatch"
}

test "a store is measured against his eggs' need, or else against what he wants before he courts" {
  (nest, seconds_shut_in, text) = each(
    (nest_holding(0), 20, "0.0 mouthfuls, and he wants 2.0 before he courts"),
    (nest_holding(240_000), 20, "2.0 mouthfuls, enough to court"),
    (nest_holding(971_999), 75, "8.0 mouthfuls, and he wants 8.1 before he courts"),
    (nest_holding(972_000), 75, "8.1 mouthfuls, enough to court"),
    (nest_with(9, 40, 0), 75, "9.0 mouthfuls, and he expects to need 5.4"),
  )

  expect store(lone_father(nest, tide: seconds_shut_in * second)) == text
}

test "Wade's card doesn't say that he wants what he already has" {
  var world = World.new()
  run_for(edit world, 66 * second)
  expect store(world.fathers[wade]) == "1.0 mouthfuls, and he wants 2.0 before he courts"
  run_for(edit world, 3 * second)
  father = world.fathers[wade]
  expect (father.nest.chamber.oxygen, oxygen_to_court(father.memory)) == (240_000, 241_920)
  expect store(father) == "2.0 mouthfuls, and he wants 2.1 before he courts"
}

fn brooding(oxygen: Size, eggs: EggCount, tide: Span) -> Father {
  var nest = nest_holding(oxygen, stale: 120_000)
  nest.lay(eggs, age: ripe_age)
  lone_father(nest, tide: tide)
}

test "a father whose eggs are a few units short reads as short, and one with just enough doesn't" {
  (short, stocked) = (brooding(548_256, 56, 34 * second), brooding(548_352, 56, 34 * second))
  expect short.need() == 548_352
  expect store(short) == "4.5 mouthfuls, and he expects to need 4.6"
  expect store(stocked) == "4.6 mouthfuls, and he expects to need 4.6"
}

// His store is `spare` units above what he wants or needs, or below it.
test "a store reads as less than the goal just when he's short, and both are within a tenth" (
  eggs: EggCount,
  tide: Span,
  spare: i16,
) {
  unstocked = brooding(0, eggs, tide)
  goal = if eggs > 0 { unstocked.need() } else { oxygen_to_court(unstocked.memory) }
  oxygen = max(goal + spare, 0)
  text = store(brooding(oxygen, eggs, tide))
  [has, wants] = text.words().list().filter_map(word => word.to_float()) else {
    expect eggs == 0 and oxygen >= goal and text.ends_with("enough to court")
    return
  }

  expect (has < wants) == (oxygen < goal)
  expect (has * 120_000.0 - F64(oxygen)).abs() < 12_000.0
  expect (wants * 120_000.0 - F64(goal)).abs() < 12_000.0

  // Figures that are right to the nearest tenth are left so.
  if oxygen >= goal or mouthfuls(oxygen) != mouthfuls(goal) {
    expect (has.to_fixed(1), wants.to_fixed(1)) == (mouthfuls(oxygen), mouthfuls(goal))
  }
}

fn sea_at(world: World, host: Int) -> Text {
  sea(forecast.outlook(world.tide, world.fathers[host].burrow.door_height(world.flats)))
}

test "a card says when the sea will come and go, and allows for a delay" {
  var world = World.new()
  expect sea_at(world, kip) == "Reaches his door in 25 s, and stays 29 s"
  run_for(edit world, 30 * second)
  expect sea_at(world, bram) == "Leaves his door in 27 s"
  world.delay_ebb()
  expect sea_at(world, bram) == "Leaves his door in 42 s"
}

test "a card says when a door is above the coming tide, above every tide, or below low water" {
  expect sea_at(at_start_of_tide(7), wade) == "Won't reach his door until tide 8"
  expect sea(forecast.outlook(World.new().tide, 34)) == "Out of the sea's reach"
  expect sea(forecast.outlook(World.new().tide, -5)) == "Won't leave his door"
}

test "a hatching and a shortage are each announced once" {
  var world = World.new(), heard = List<Text>()
  for _ in 0..3 { world.delay_ebb() }
  for _ in 0..100 * second {
    before = world.fathers.map(father => father.nest)
    world.step()
    for host in [kip, silas] {
      if news(before[host], world.fathers[host]) is some(item) { heard.push(item.text) }
    }
  }

  expect heard == ["Kip's 56 eggs have hatched.", "Silas's eggs have run out of oxygen."]
}

test "a flood that outlasts the tide is announced as a hatching, and never as a shortage" {
  var world = World.new(), heard = List<Text>()
  for _ in 0..each(46..68) {
    world.shape(59, -1)
    world.step()
  }

  while world.fathers[otto].nest.hatched == 0 and world.tide.number == 1 {
    before = copy world.fathers[otto].nest
    world.step()
    if news(before, world.fathers[otto]) is some(item) { heard.push(item.text) }
  }

  expect heard == ["Otto's 50 eggs have hatched."]
}

test "a tag says that the oxygen is out only while he's shut in, and otherwise what he's doing" {
  var world = World.new(), said = List<(Text, Bool)>()
  for _ in 0..2 { world.delay_ebb() }
  while world.tide.number == 1 {
    world.step()
    father = world.fathers[silas]
    now = (Text(activity(father)), father.nest.is_suffocating())
    if (father.duty == :shelter or now.1) and said.last() != now { said.push(now) }
  }

  expect said == [("Waiting out the tide", false), ("Out of oxygen", true), ("Carrying air", true)]
}

// What the viewer has been told of one father, and the words that his tag has had while in danger.
data Told { heard: List<Text> = [], marked: List<Text> = [] }

// Takes in one tick. No egg may die before there has been news of it, or while his tag is calm.
fn Told.follow(edit self, was: Father, now: Father) {
  if now.nest.lost > was.nest.lost { expect was.nest.is_in_danger() and not @heard.is_empty() }
  if news(was.nest, now) is some(item) { @heard.push(item.text) }
  words = Text(activity(now))
  if now.nest.is_in_danger() and @marked.last() != words { @marked.push(words) }
}

// He begins on his porch with fifty ripe eggs. The sea covers his door for ten seconds, from this
// tick.
fn flood_with(oxygen: Size, stale: Size, covered_at: Int = 0) -> (Told, Nest) {
  var nest = nest_holding(oxygen, stale: stale), told = Told {}, ground = Flats.new()
  nest.lay(50, age: ripe_age)
  var father = lone_father(nest)
  for ticks in 0..covered_at + 10 * second {
    was = copy father
    father.step(edit ground, if ticks < covered_at { -4 } else { 28 })
    told.follow(was, father)
  }

  (told, father.nest)
}

// The oxygen ends on his way down, or once he's flooding, or before the sea has come.
test "ripe eggs that run out of oxygen get one warning, and then the news of those that hatch" {
  (oxygen, covered_at, marked) = each(
    (6000, 0, "Flooding the nursery"),
    (30_000, 0, "Flooding the nursery"),
    (1000, 20, "Carrying air, Flooding the nursery"),
  )

  (told, nest) = flood_with(oxygen, 600_000, covered_at: covered_at)
  expect 0 < nest.lost < 50 and told.marked.join(", ") == marked
  expect told.heard
    == ["Otto's eggs have run out of oxygen.", "Otto's {50 - nest.lost} eggs have hatched."]
}

// The last of the oxygen is let out with the last of the air, so a final breath can fall short.
test "a flood whose oxygen outlasts its stale air raises no alarm, however its last breath falls" {
  (told, _) = flood_with(60_000 + 50 * each(0..60), 120_000)
  expect told == Told { heard: ["Otto's 50 eggs have hatched."] }
}

test "Kip's flood in the first tide raises no alarm" {
  var world = World.new(), told = Told {}
  while world.tide.number == 1 {
    was = copy world.fathers[kip]
    world.step()
    told.follow(was, world.fathers[kip])
  }

  expect told == Told { heard: ["Kip's 56 eggs have hatched."] }
}
