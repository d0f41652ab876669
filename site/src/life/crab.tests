import ../rules/nest { nest_with }
import ./father { lone_father }

// A colony of one, whose eggs have so much air that he stays at home.
fn stocked_colony() -> List<Father> { [lone_father(nest_with(6, 10, 0))] }

test "a crab that nobody stops lets out seven seconds of oxygen, and leaves" {
  var fathers = stocked_colony(), crab = Crab.new(100, 0), rng = random.new(1)
  ground = Flats.new()
  for _ in 0..9 * second { crab.step(edit fathers, ground, 0, edit rng) }
  expect fathers[0].nest.chamber.released == (7 * second - 1) * 500 and crab.victim() is none
}

test "a father who's at home drives it off before much is lost" {
  var fathers = stocked_colony(), crab = Crab.new(100, 0), rng = random.new(1), ground = Flats.new()
  for _ in 0..5 * second {
    fathers[0].step(edit ground, 0, intruder: crab.victim().map(_ => crab.x))
    crab.step(edit fathers, ground, 0, edit rng)
  }

  expect fathers[0].nest.chamber.released < 5000 and crab.victim() is none
  expect fathers[0].timesheet.defending >= second
}

test "a crab waits out the tide under the mud" {
  var fathers = stocked_colony(), crab = Crab.new(100, 0), rng = random.new(1)
  ground = Flats.new()
  for _ in 0..9 * second { crab.step(edit fathers, ground, 28, edit rng) }
  expect (crab.risen, fathers[0].nest.chamber.released) == (0, 0)
  for _ in 0..2 * second { crab.step(edit fathers, ground, 0, edit rng) }
  expect crab.risen == 1
}

test "a startled crab stops digging, and stays under the mud for eight seconds" {
  var fathers = stocked_colony(), crab = Crab.new(100, 0), rng = random.new(1)
  ground = Flats.new()
  while crab.victim() is none { crab.step(edit fathers, ground, 0, edit rng) }
  expect crab.x == 96
  crab.burrow_down()
  for _ in 1..8 * second { crab.step(edit fathers, ground, 0, edit rng) }
  expect (crab.mood, crab.risen, fathers[0].nest.chamber.released) == (:buried, 0, 0)
  crab.step(edit fathers, ground, 0, edit rng)
  expect crab.mood == :strolling
}

test "a crab goes back to digging if the father stops facing it" {
  var fathers = stocked_colony(), crab = Crab.new(100, 0), rng = random.new(1), ground = Flats.new()
  while crab.mood != :squabbling(0) {
    fathers[0].step(edit ground, 0, intruder: crab.victim().map(_ => crab.x))
    crab.step(edit fathers, ground, 0, edit rng)
  }

  fathers[0].startle()
  fathers[0].step(edit ground, 0, intruder: crab.x)
  crab.step(edit fathers, ground, 0, edit rng)
  expect crab.mood == :digging(0)
}

// Its place on the rim is still dry when the sea is over a door that's been dug.
test "a crab costs no eggs to a father who has met their need and is shut in by a familiar tide" {
  var ground = Flats.new(), crab = Crab.new(100, 0), rng = random.new(1)
  for _ in 0..second { ground.shape(88, -1) }
  sea_level = ground.height_at(88) + 1
  expect sea_level < ground.height_at(88 + rim)

  var fathers: List<Father> = [lone_father(nest_with(3, 50, 120 * second), tide: 25 * second)]
  expect fathers[0].nest.chamber.oxygen == fathers[0].need()
  for _ in 0..25 * second {
    fathers[0].step(edit ground, sea_level, intruder: crab.victim().map(_ => crab.x))
    crab.step(edit fathers, ground, sea_level, edit rng)
  }

  expect (fathers[0].nest.lost, fathers[0].nest.chamber.released) == (0, 0)
}
