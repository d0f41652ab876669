// A mudskipper. Its parts are laid out along a straight spine, with its nose at x = 6.6, its tail
// at x = -7.6 and its belly toward +y. That plan is then bent to fit its pose.
import shading {
  Quad, Rgb, Rgba, Vec2, abs, cos, direction, mix, noise, saturate, sin, smoothstep, srgb, vec2,
}
import ../life/body { Body }
import ../life/pose { Pose }
import ./light { Light }
import ./shapes { coat, ellipse, limb, merge, nearest_dot }

const ink = srgb(0x17151c)
const spot_blue = srgb(0x4fe3ff)

// `finery` is 1 for a male, who has blue spots and a tall fin, and 0 for a female.
pub data Mudskipper { body: Body, pose: Pose, size: F32, finery: F32, seed: F32 }

pub fn Mudskipper.scale(self) -> F32 { @size * @body.nearness }

pub fn Mudskipper.quad(self) -> Quad { Quad.square(@pose.at, 9.5 * @scale()) }

// The place on the plan that's drawn here.
fn Mudskipper.on_plan(self, at: Vec2, time: F32) -> Vec2 {
  offset = (at - @pose.at) / @scale()
  curve = if abs(@pose.curve) < 0.004 { 0.004 } else { @pose.curve }
  around =
    vec2(offset.dot(@pose.tangent) * curve, 1 - offset.dot(@pose.tangent.perpendicular()) * curve)
  turning = if @body.facing < 0 { min(@body.facing, -0.3) } else { max(@body.facing, 0.3) }
  straight = vec2(around.x.atan2(around.y) / curve / turning, (1 - around.length()) / curve)

  // The tail swishes, the chest rises with each step, and the head nods about the shoulders.
  swish = sin(@body.stride + straight.x * 0.55) * mix(0.2, 0.6, @swimming())
    + sin(time * 1.7 + @seed) * 0.15
  chest = (0.45 + 0.3 * sin(@body.stride)) * (1 - @swimming()) * smoothstep(-4, 4, straight.x)
  bent = straight + vec2(-1, swish * smoothstep(2, -7, straight.x) + chest)
  bent.rotate(direction(@body.expression.nod * -0.33 * smoothstep(-1, 2.5, bent.x))) + vec2(1, 0)
}

fn Mudskipper.swimming(self) -> F32 { saturate(@body.inside / 8) }

pub fn Mudskipper.color_at(self, at: Vec2, scene: Light) -> Rgba {
  plan = @on_plan(at, scene.time)
  if abs(plan.x) > 8.6 or plan.y > 3.6 or plan.y < -7.5 { return shading.transparent }

  light = Light { ..scene, pixel: scene.pixel / @scale() * 0.8 }
  var paint = @with_rear_fins(shading.transparent, plan, light)
  paint = @with_sail(paint, plan, light)
  paint = @with_eye(paint, plan - vec2(5.25, -2.1), 0.7, light)
  paint = @with_trunk(paint, plan, light)
  paint = @with_eye(paint, plan - vec2(4.35, -2.15), 1, light)
  paint = @with_arm(paint, plan, light)

  lighting =
    scene.ambient.mix(scene.underground(), mix(@body.nearness.powi(3) * 0.7, 1, @swimming()))
  lit = (paint.rgb() * lighting).mix(scene.haze * paint.a, saturate(1 - @body.nearness) * 0.16)
  above_water = if @pose.is_afloat { mix(0.14, 1, scene.cover(at.y - @pose.floor_y)) } else { 1 }
  lit.with_alpha(paint.a) * above_water
}

fn Mudskipper.skin(self) -> Rgb {
  srgb(0xd0a860).mix(srgb(0x6a8a80).mix(srgb(0x7c8662), noise(vec2(@seed, 0))), @finery)
}

// The sail on its back opens like a fan, from a hinge behind the head.
fn Mudskipper.with_sail(self, paint: Rgba, at: Vec2, light: Light) -> Rgba {
  from_hinge = at - vec2(2.1, -1)
  spread = mix(0.25, 1.5, @body.expression.fin * (1 - @swimming()))
  angle = (-from_hinge.y).atan2(-from_hinge.x)
  spines = cos(angle / spread * 31.4)
  reach = mix(3.6, mix(3.4, 5.9, @finery), saturate(angle / 1.3)) + spines * 0.14 * spread
  rim = from_hinge.length() - reach
  edge = max(max(rim, (angle - spread) * from_hinge.length()), from_hinge.y)
  coat(paint, @membrane(at, spines, rim), light.cover(edge) * 0.95)
}

// The long low fin behind the sail, and the tail.
fn Mudskipper.with_rear_fins(self, paint: Rgba, at: Vec2, light: Light) -> Rgba {
  ridge = ellipse(at - vec2(-2.9, -0.2), vec2(2.5, 1.2 + @body.expression.fin * 1.2))
  tail = ellipse(at - vec2(-6.1, 0.25), vec2(1.9, 1.1))
  rays = if ridge < tail {
    cos(at.x * 7 - at.y * 4)
  } else {
    cos((at.y - 0.25).atan2(-4 - at.x) * 24)
  }

  edge = min(max(ridge, at.y), tail)
  coat(paint, @membrane(at, rays, min(ridge, tail) - 0.12), light.cover(edge) * 0.95)
}

// `rays` runs from -1 between a fin's spines to 1 on them, and `rim` is the distance to its hem.
fn Mudskipper.membrane(self, at: Vec2, rays: F32, rim: F32) -> Rgb {
  web = (@skin() * 0.75).mix(srgb(0x2f5590), @finery * 0.75) * (0.95 + rays * 0.35)
  spots = smoothstep(0.22, 0.12, nearest_dot(at * 1.1).offset.length()) * @finery
  hem = srgb(0xf0d8a0).mix(srgb(0xff7a3c), @finery)
  web.mix(spot_blue, spots).mix(hem, smoothstep(-0.6, -0.2, rim))
}

fn Mudskipper.with_trunk(self, paint: Rgba, at: Vec2, light: Light) -> Rgba {
  puff = @body.expression.cheeks
  head = ellipse(at - vec2(4.3, -0.15), vec2(2.35, 1.85))
  cheek = (at - vec2(3.9, 0.3 + puff * 0.4)).length() - (1.15 + puff * 0.85)
  outline = merge(min(head, cheek), limb(at, vec2(2.4, 0), vec2(-5.1, 0.25), 1.65, 0.5), 0.7)

  // It's dark above and pale below, with slanting bars and a wet gleam along its back.
  across = at.y / mix(0.7, 1.9, smoothstep(-6, 3, at.x))
  bars = smoothstep(0.2, 0.8, sin(at.x * 2.7 + at.y * 1.6 + @seed)) * smoothstep(3, 1.5, at.x)
  var color = (@skin() * (1 - bars * 0.45)).mix(srgb(0xe6dcc0), smoothstep(0.15, 0.85, across))
  color = color.mix(
    spot_blue,
    smoothstep(0.2, 0.1, nearest_dot(at * 1.05 + vec2(@seed, 0)).offset.length()) * @finery
      * smoothstep(0.5, 0.2, across),
  )
  color += shading.gray(
    0.22 * smoothstep(0.22, 0, abs(outline + 0.5)) * smoothstep(-0.2, -0.6, across)
  )

  // A mouthful of air shows silver through the stretched skin of its cheek.
  bubble = srgb(0xeef6ff) * (1.3 - 0.3 * (at - vec2(4.2, 0)).length())
  color = color.mix(bubble, smoothstep(0.1, -0.5, cheek) * puff * 0.92)

  from_hinge = at - vec2(4.9, 0.55)
  mouth = max(
    abs(from_hinge.y - from_hinge.x * 0.05) - from_hinge.x * @body.expression.gape * 0.55 - 0.05,
    -from_hinge.x,
  )
  color = color.mix(ink.mix(srgb(0xb83e4c), @body.expression.gape), light.cover(mouth) * (1 - puff))
  jaws = max(outline, min(-mouth - 0.1, from_hinge.x - 1))
  coat(coat(paint, ink, light.cover(jaws - 0.14) * 0.8), color, light.cover(jaws))
}

// `at` is measured from the eye's center. A mudskipper blinks by pulling its eyes into its head.
fn Mudskipper.with_eye(self, paint: Rgba, at: Vec2, brightness: F32, light: Light) -> Rgba {
  blink = smoothstep(0.993, 1, sin(light.time * 1.1 + @seed * 7))
  eye = at - vec2(0, blink * 0.6 + @swimming() * 0.25)
  ball = light.cover((eye - vec2(0.12, -0.08)).length() - 0.68) * (1 - blink)
  color = @skin()
    .mix(srgb(0xf5d268), ball)
    .mix(ink, light.cover(ellipse(eye - vec2(0.2, -0.08), vec2(0.46, 0.4))) * ball)
    .mix(shading.white, light.cover((eye - vec2(0.02, -0.27)).length() - 0.15) * ball)
  coat(
    coat(paint, ink, light.cover(eye.length() - 1.03) * 0.7),
    color * brightness,
    light.cover(eye.length() - 0.9),
  )
}

// The pectoral fin, which it walks on. It's folded back for swimming.
fn Mudskipper.with_arm(self, paint: Rgba, at: Vec2, light: Light) -> Rgba {
  shoulder = vec2(1.9, 0.5)
  walking = vec2(1.5 + cos(@body.stride) * 1.2, 1.9 + min(sin(@body.stride), 0) * 0.5)
  wrist = walking.mix(vec2(0.5, 0.9 + sin(@body.stride) * 0.3), @swimming())
  edge =
    min(limb(at, shoulder, wrist, 0.5, 0.32), limb(at, wrist, wrist + vec2(-1.2, 0.05), 0.3, 0.48))
  color = @skin().mix(srgb(0xe0b070), smoothstep(0.8, 2.4, (at - shoulder).length()))
  coat(
    coat(paint, ink, light.cover(edge - 0.12) * smoothstep(0.3, 1, at.y) * 0.7),
    color,
    light.cover(edge),
  )
}

pub fn Mudskipper.shadow_quad(self) -> Quad {
  Quad.rectangle(vec2(@pose.at.x, @pose.floor_y), vec2(19, 3.6) * @scale(), 0)
}

// A shadow on the mud, or rings on the water. `uv` is the place in the shadow's quad.
pub fn Mudskipper.shadow_at(self, uv: Vec2, light: Light) -> Rgba {
  distance = (uv * 2 - vec2(1, 1)).length()
  if @pose.is_afloat {
    rings = smoothstep(0.3, 1, sin(distance * 15 - light.time * 4)) * smoothstep(1, 0.5, distance)
    return light.haze.with_alpha(rings * 0.45)
  }

  ink.with_alpha(
    smoothstep(0.85, 0.3, distance) * 0.5 * (1 - saturate(@body.inside / 2))
      / (1 + @body.lift * 0.2)
  )
}
