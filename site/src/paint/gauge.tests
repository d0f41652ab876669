import ../life/father { lone_father }
import ../life/flats { Flats }
import ../rules/clock { second }
import ../rules/nest { Nest, nest_with }

// He expects a tide of thirty seconds, in which fifty old eggs would use three mouthfuls.
fn beads_over(nest: Nest) -> List<(F32, Bool)> {
  of(lone_father(nest, tide: 25 * second)).map(bead => (bead.stored, bead.is_lacking))
}

test "a bead is a mouthful in store, and a ring is one that he lacks" {
  expect beads_over(nest_with(1, 50, 120 * second)) == [(1, false), (0, true), (0, true)]
  expect beads_over(nest_with(3, 50, 120 * second)) == [(1, false), (1, false), (1, false)]
}

test "a part of a mouthful is ringed only if he needs the rest of it" {
  (eggs, is_lacking) = each((25, false), (26, true))
  var nest = nest_with(2, eggs, 120 * second)
  nest.leak(mouthful / 2)
  expect beads_over(nest) == [(1, false), (0.5, is_lacking)]
}

test "there are no rings for what he wants before he courts" {
  expect beads_over(nest_with(1, 0, 0)) == [(1, false)]
}

test "there are no rings while his door is shut" {
  var father = lone_father(nest_with(1, 50, 120 * second), tide: 25 * second), ground = Flats.new()
  father.step(edit ground, 28)
  expect of(father).map(bead => bead.is_lacking) == [false]
}
