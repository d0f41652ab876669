// Where a mudskipper's body is in the picture, and how it's bent.
import shading { Vec2, mix, saturate, vec2 }
import ./body { Body }
import ./burrow { Route, spine_height }
import ./flats { Flats }

// The spine is an arc through three points, which are this far apart.
const half_span: F32 = 4.5

// `tangent` points right or inward, whichever way the fish faces. `curve` is positive where the
// spine bends clockwise. `floor_y` is the mud or the water that it casts a shadow on.
pub data Pose { at: Vec2, tangent: Vec2, curve: F32, floor_y: F32, is_afloat: Bool = false }

// For a fish at the cutaway, on the mud or anywhere along a route.
pub fn Pose.at_cutaway(body: Body, route: Route, ground: Flats) -> Pose {
  [behind, middle, ahead] = [-half_span, 0, half_span].map(offset => {
    on_mud = vec2(body.x + offset, -ground.height_at(body.x + offset) - spine_height)
    on_mud.mix(route.at(body.inside + offset), saturate(body.inside / 3))
  }) else panic("three points went in")

  (first, second) = (middle - behind, ahead - middle)
  Pose {
    at: middle,
    tangent: (ahead - behind).normalize_or_zero(),
    curve: first.cross(second).atan2(first.dot(second)) / half_span,
    floor_y: middle.y + spine_height,
  }.leaping(body)
}

// A fish arches its back in a leap, with its nose up on the way up.
fn Pose.leaping(self, body: Body) -> Pose {
  airborne = saturate(body.lift / 2)
  Pose {
    ..self,
    at: @at - vec2(0, body.lift * body.nearness),
    tangent: @tangent.rotate(shading.direction(body.climb * -0.011 * body.facing * airborne)),
    curve: mix(@curve, 0.09, airborne),
  }
}
