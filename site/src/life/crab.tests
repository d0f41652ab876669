import ../rules/memory { Memory }
import ../rules/nest { nest_with }
import ./burrow { Burrow }
import ./father { full_belly }

fn one_father() -> List<Father> {
  burrow = Burrow { x: 88, bend_y: 28 }
  [Father.new("Otto", burrow, nest_with(6, 10, 0), Memory.new(30 * second), full_belly)]
}

test "a crab that nobody stops lets out seven seconds of oxygen, and leaves" {
  var fathers = one_father(), crab = Crab.new(100, 0), rng = random.new(1)
  ground = Flats.new()
  for _ in 0..9 * second { crab.step(edit fathers, ground, 0, edit rng) }
  expect fathers[0].nest.chamber.released == (7 * second - 1) * 500 and crab.victim() is none
}

test "a father who's at home drives it off before much is lost" {
  var fathers = one_father(), crab = Crab.new(100, 0), rng = random.new(1), ground = Flats.new()
  for _ in 0..5 * second {
    fathers[0].step(edit ground, 0, intruder: crab.victim().map(_ => crab.x))
    crab.step(edit fathers, ground, 0, edit rng)
  }

  expect fathers[0].nest.chamber.released < 5000 and crab.victim() is none
  expect fathers[0].timesheet.defending >= second
}

test "a crab waits out the tide under the mud" {
  var fathers = one_father(), crab = Crab.new(100, 0), rng = random.new(1)
  ground = Flats.new()
  for _ in 0..9 * second { crab.step(edit fathers, ground, 28, edit rng) }
  expect (crab.risen, fathers[0].nest.chamber.released) == (0, 0)
  for _ in 0..2 * second { crab.step(edit fathers, ground, 0, edit rng) }
  expect crab.risen == 1
}

test "a startled crab stops digging, and stays under the mud for eight seconds" {
  var fathers = one_father(), crab = Crab.new(100, 0), rng = random.new(1)
  ground = Flats.new()
  while crab.victim() is none { crab.step(edit fathers, ground, 0, edit rng) }
  expect crab.x == 96
  crab.burrow_down()
  for _ in 1..8 * second { crab.step(edit fathers, ground, 0, edit rng) }
  expect (crab.mood, crab.risen, fathers[0].nest.chamber.released) == (:buried, 0, 0)
  crab.step(edit fathers, ground, 0, edit rng)
  expect crab.mood == :strolling
}

test "a crab goes back to digging if the father stops facing it" {
  var fathers = one_father(), crab = Crab.new(100, 0), rng = random.new(1), ground = Flats.new()
  while crab.mood != :squabbling(0) {
    fathers[0].step(edit ground, 0, intruder: crab.victim().map(_ => crab.x))
    crab.step(edit fathers, ground, 0, edit rng)
  }

  fathers[0].startle()
  fathers[0].step(edit ground, 0, intruder: crab.x)
  crab.step(edit fathers, ground, 0, edit rng)
  expect crab.mood == :digging(0)
}
