// A burrow is shaped like a J. A shaft drops from the door, turns at the bottom, and comes up into
// a dome, where air is trapped.
import math { pi }
import shading { Vec2, direction, sin, smoothstep, vec2 }
import ./flats { Flats }

pub const tunnel_radius: F32 = 2.5
pub const bend_radius: F32 = 7.2
pub const dome_radii = vec2(8.2, 7.6)

// A fish curls over the lip of the door in a quarter circle of this size.
const lip_radius: F32 = 5

// The height of a walking fish's spine above the mud.
pub const spine_height: F32 = 1.5

// The door is at `x`, wherever the surface is. The shaft begins to turn at `bend_y`.
pub data Burrow { x: F32, bend_y: F32 }

// Where a fish stands before it dives.
pub fn Burrow.porch(self) -> F32 { @x - lip_radius }

pub fn Burrow.bend_center(self) -> Vec2 { vec2(@x + bend_radius, @bend_y) }

pub fn Burrow.dome_center(self) -> Vec2 { vec2(@x + 2 * bend_radius, @bend_y - 10.5) }

// Eggs are stuck to the ceiling in three rows. The rows fill from the top outward, so the lowest
// eggs are the first to be lost.
pub fn Burrow.egg_place(self, egg: Int) -> Vec2 {
  (row, place) = (egg % 3, egg / 3)
  side: F32 = if place % 2 == 0 { 1 } else { -1 }
  angle = side * (F32(place / 2) + 0.5) * 0.138 + (F32(row % 2) - 0.5) * 0.069
  @dome_center() + direction(angle - pi / 2) * dome_radii * (0.9 - F32(row) * 0.112)
}

pub fn Burrow.door(self, ground: Flats) -> Vec2 { vec2(@x, -ground.height_at(@x)) }

pub fn Burrow.door_height(self, ground: Flats) -> F32 {
  // A forecast for this height is about the very door that shuts him in.
  claim every sea_level: F32 { @is_covered(ground, sea_level) == (sea_level > result) }

  ground.height_at(@x)
}

pub fn Burrow.is_covered(self, ground: Flats, sea_level: F32) -> Bool {
  claim result == (-sea_level < @door(ground).y)

  sea_level > ground.height_at(@x)
}

// The shaft wanders a little on its way down.
pub fn Burrow.shaft_x(self, y: F32, door_y: F32) -> F32 {
  @x + sin(y * 0.2 + @x) * 1.2 * smoothstep(0, 10, min(y - door_y - 3, @bend_y - y))
}

// The way from the porch to the bottom of the dome, in the mud as it's shaped now.
pub data Route { burrow: Burrow, door_y: F32, porch_y: F32 }

pub fn Burrow.route(self, ground: Flats) -> Route {
  Route {
    burrow: self,
    door_y: @door(ground).y,
    porch_y: -ground.height_at(@porch()) - spine_height,
  }
}

const lip_length = lip_radius * pi / 2
const bend_length = bend_radius * pi

fn Route.shaft_length(self) -> F32 { @burrow.bend_y - @porch_y - lip_radius }

pub fn Route.length(self) -> F32 { lip_length + @shaft_length() + bend_length }

// The place that's this far along. It goes on straight beyond both ends.
pub fn Route.at(self, distance: F32) -> Vec2 {
  porch = vec2(@burrow.porch(), @porch_y)
  if distance < 0 { return porch + vec2(distance, 0) }
  if distance < lip_length {
    return porch + vec2(0, lip_radius) + direction(distance / lip_radius - pi / 2) * lip_radius
  }

  past_shaft = distance - lip_length - @shaft_length()
  if past_shaft < 0 {
    y = @burrow.bend_y + past_shaft
    return vec2(@burrow.shaft_x(y, @door_y), y)
  }

  turned = min(past_shaft, bend_length)
  @burrow.bend_center()
    + direction(pi - turned / bend_radius) * bend_radius
    - vec2(0, past_shaft - turned)
}
