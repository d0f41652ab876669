import ../rules/brood { most_eggs }
import ../rules/chamber { least_pocket }

// It's proved that unripe eggs have a pocket of this size, and not that it's drawn around them.
test "the least pocket is drawn over the middle of every egg" {
  burrow = Burrow { x: 88, bend_y: 28 }
  level = level_for(in_mouthfuls(least_pocket))
  nursery = Nursery { burrow, door_y: -9, level, shine: 1, slosh: 0 }
  for egg in 0..most_eggs {
    at = burrow.egg_place(egg)
    in_dome = (at - burrow.dome_center()) / dome_radii
    paint =
      nursery.with_pocket(shading.transparent, in_dome, nursery.hollow(at), Light.new(0, 0, 0.01))
    expect paint.a > 0.99
  }
}
