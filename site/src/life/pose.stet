// Where a mudskipper's body is in the picture, and how it's bent.
import shading { Vec2, mix, saturate, vec2 }
import ./body { Body }
import ./burrow { Route, spine_height }
import ./flats { Flats }
import ./shore

// The spine is an arc through three points, which are this far apart.
const half_span: F32 = 4.5

// `tangent` points right or inward, whichever way the fish faces. `curve` is positive where the
// spine bends clockwise. `floor_y` is the mud or the water that it casts a shadow on.
pub data Pose { at: Vec2, tangent: Vec2, curve: F32, floor_y: F32, is_afloat: Bool = false }

// For a fish at the cutaway, on the mud or anywhere along a route.
pub fn Pose.at_cutaway(body: Body, route: Route, ground: Flats) -> Pose {
  [behind, middle, ahead] = [-half_span, 0, half_span].map(offset => {
    on_mud = vec2(body.x + offset, -ground.height_at(body.x + offset) - spine_height)
    on_mud.mix(route.at(body.inside + offset), saturate(body.inside / 3))
  }) else panic("three points went in")

  (first, second) = (middle - behind, ahead - middle)
  Pose {
    at: middle,
    tangent: (ahead - behind).normalize_or_zero(),
    curve: first.cross(second).atan2(first.dot(second)) / half_span,
    floor_y: middle.y + spine_height,
  }.leaping(body)
}

// For a fish on the flats behind, or afloat over them.
pub fn Pose.on_flats(body: Body, ground: Flats, sea_level: F32) -> Pose {
  [behind, middle, ahead] = [-half_span, 0, half_span].map(offset => {
    x = body.x + offset
    vec2(
      x,
      shore.y_of(
        max(shore.ground_height(ground.height_at(x), x, body.nearness), sea_level),
        body.nearness,
      ),
    )
  }) else panic("three points went in")

  depth = sea_level - shore.ground_height(ground.height_at(body.x), body.x, body.nearness)
  Pose {
    at: middle - vec2(0, mix(spine_height * 0.85, -0.1, saturate(depth / 2)) * body.nearness),
    tangent: (ahead - behind + vec2(half_span, 0)).normalize_or_zero(),
    curve: 0,
    floor_y: middle.y,
    is_afloat: depth > 0.5,
  }.leaping(body)
}

// A fish arches its back in a leap, with its nose up on the way up.
fn Pose.leaping(self, body: Body) -> Pose {
  airborne = saturate(body.lift / 2)
  Pose {
    ..self,
    at: @at - vec2(0, body.lift * body.nearness),
    tangent: @tangent.rotate(shading.direction(body.climb * -0.011 * body.facing * airborne)),
    curve: mix(@curve, 0.09, airborne),
  }
}
