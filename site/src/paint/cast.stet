// Lists the mudskippers to draw, from far to near.
import ../life/crowd { Wanderer }
import ../life/pose { Pose }
import ../life/world { World }
import ./mudskipper { Mudskipper }

// Those that the cut face of the mud may hide.
pub fn on_flats(world: World) -> List<Mudskipper> {
  world.crowd
    .filter(wanderer => wanderer.body.is_on_surface())
    .map(
      wanderer => dressed(wanderer, Pose.on_flats(wanderer.body, world.flats, world.tide.level()))
    )
    .sorted_by(fish => fish.body.nearness)
}

// The fathers, and any female who's in a burrow.
pub fn at_cutaway(world: World) -> List<Mudskipper> {
  guests = world.crowd.filter_map(wanderer => {
    if wanderer.body.is_on_surface() { return none }
    route = world.fathers[try wanderer.visit?.host].burrow.route(world.flats)
    dressed(wanderer, Pose.at_cutaway(wanderer.body, route, world.flats))
  })

  guests + world.fathers.map(father => {
    pose = Pose.at_cutaway(father.body, father.burrow.route(world.flats), world.flats)
    Mudskipper { body: father.body, pose, size: 1, finery: 1, seed: father.burrow.x }
  })
}

fn dressed(wanderer: Wanderer, pose: Pose) -> Mudskipper {
  finery: F32 = if wanderer.is_female { 0 } else { 0.8 }
  Mudskipper { body: wanderer.body, pose, size: wanderer.size, finery, seed: wanderer.size * 500 }
}
