import ../rules/nest { nest_holding, nest_with }
import ./father { lone_father }

fn fish_at(x: F32, is_female: Bool = true) -> Wanderer {
  Wanderer {
    body: Body { x, nearness: 0.8 },
    is_female,
    size: 0.8,
    goal_x: x,
    goal_nearness: 0.8,
    wait: 0,
  }
}

// A female who's on her way to the first father, and has reached this step of her visit.
fn visitor_at(step: Step, edit fathers: List<Father>) -> Wanderer {
  var female = Wanderer { ..fish_at(70), visit: Visit { host: 0 } }, rng = random.new(1)
  ground = Flats.new()
  while female.visit?.step != step { female.step(edit fathers, ground, -4, edit rng) }
  female.step(edit fathers, ground, -4, edit rng)
  female
}

fn go_on(edit female: Wanderer, edit fathers: List<Father>, sea_level: F32) {
  var rng = random.new(1)
  ground = Flats.new()
  for _ in 0..15 * second { female.step(edit fathers, ground, sea_level, edit rng) }
}

test "a leap is answered by the nearest female who's neither busy nor frightened, and by no other" {
  var fish =
    [fish_at(88, is_female: false), fish_at(89), fish_at(90), fish_at(99), fish_at(40)].list()
  var rng = random.new(1)
  fish[1].startle(0, edit rng)
  fish[2].visit = Visit { host: 5 }
  for _ in 0..2 { answer(edit fish, 0, 88) }
  expect fish.map(one => one.visit?.host) == [none, none, 5, 0, none]
}

test "the sea or a startle ends a visit before she's inside, and neither does afterward" {
  (step, eggs) = each((Step.approach, 0), (Step.descend, 48))
  is_startled = each(false, true)
  var fathers = [lone_father(nest_with(3, 0, 0))].list(), rng = random.new(1)
  var female = visitor_at(step, edit fathers)
  if is_startled { female.startle(88, edit rng) }
  go_on(edit female, edit fathers, if is_startled { -4 } else { 28 })
  expect fathers[0].nest.brood.eggs == eggs
  expect female.visit is none and female.body.is_on_surface()
}

test "she lays under the dome, and brings no air, whatever the size of her clutch" {
  (size, eggs) = each((F32(0.72), 40), (F32(0.91), 59), (F32(0.92), 60))
  var fathers = [lone_father(nest_with(3, 0, 0))].list(), rng = random.new(1)
  var female = Wanderer { ..visitor_at(:descend, edit fathers), size }
  ground = Flats.new()
  while fathers[0].nest.laid == 0 { female.step(edit fathers, ground, -4, edit rng) }
  expect female.body.inside > fathers[0].burrow.route(ground).length()
  expect (fathers[0].nest.brood.eggs, fathers[0].nest.chamber.mouthfuls) == (eggs, 3)
}

// After a tide of 75 seconds, her fifty eggs would need 810,000 units.
test "she lays only if he has enough for her clutch when she gets there, whatever the sea does" {
  (leaked, eggs) = each((162_000, 50), (162_001, 0))
  sea_level = each(F32(-4), F32(28))
  var fathers = [lone_father(nest_holding(972_000), tide: 75 * second)].list()
  var female = Wanderer { ..visitor_at(:descend, edit fathers), size: 0.825 }
  fathers[0].suffer_leak(leaked)
  go_on(edit female, edit fathers, sea_level)
  expect (fathers[0].nest.brood.eggs, fathers[0].nest.laid, fathers[0].nest.lost) == (eggs, eggs, 0)
  expect female.is_free_to_lay() and female.body.is_on_surface()
}

test "a female who finds too little air turns back at once, and leaves him as he was" {
  before = [lone_father(nest_holding(809_999), tide: 75 * second)].list()
  var fathers = copy before, rng = random.new(1)
  var female = Wanderer { ..visitor_at(:descend, edit fathers), size: 0.825 }
  ground = Flats.new()
  while female.visit?.step == :descend { female.step(edit fathers, ground, -4, edit rng) }
  expect female.visit?.step == :leave and fathers[0].nest == before[0].nest
}
