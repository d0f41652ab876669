// A fiddler crab, seen from the front. Its feet are at y = 0, and its great claw is toward -x.
import shading { Quad, Rgba, Vec2, abs, cos, direction, sin, smoothstep, srgb, vec2 }
import ../life/crab { Crab }
import ../life/flats { Flats }
import ./light { Light }
import ./shapes { coat, ellipse, limb, merge }

const ink = srgb(0x241218)
const coral = srgb(0xe8452c)

// `wave` is how high the great claw is raised, from 0 to 1.
pub data Fiddler { feet: Vec2, slope: F32, risen: F32, stride: F32, wave: F32 }

pub fn Fiddler.of(crab: Crab, ground: Flats, time: F32) -> Fiddler {
  wave = match crab.mood {
    :squabbling(_) => 0.75 + 0.25 * sin(time * 13)
    :strolling => smoothstep(0.2, 1, sin(time * 2.4 + crab.x * 0.2))
    :digging(_) => 0.12 + 0.12 * sin(crab.stride)
    else => 0.15
  }

  Fiddler {
    feet: vec2(crab.x, -ground.height_at(crab.x)),
    slope: (ground.height_at(crab.x - 3) - ground.height_at(crab.x + 3)).atan2(6),
    risen: crab.risen,
    stride: crab.stride,
    wave,
  }
}

pub fn Fiddler.quad(self) -> Quad { Quad.rectangle(@feet - vec2(0, 3), vec2(15, 13), @slope) }

pub fn Fiddler.color_at(self, place: Vec2, light: Light) -> Rgba {
  level = (place - @feet).rotate(direction(-@slope))
  at = level - vec2(0, (1 - @risen) * 8 + sin(@stride * 2) * 0.08)
  mirrored = vec2(abs(at.x), at.y)

  legs = @legs(mirrored, shading.sign(at.x))
  var paint = coat(shading.transparent, ink, light.cover(legs - 0.1) * 0.7)
  paint = coat(paint, coral * 0.75, light.cover(legs))

  stalk = limb(mirrored, vec2(0.45, -2.8), vec2(0.65, -4.4), 0.13, 0.13)
  paint = coat(paint, srgb(0xf2dfb8), light.cover(stalk))
  paint = coat(paint, ink, light.cover((mirrored - vec2(0.66, -4.55)).length() - 0.32))

  shell = ellipse(vec2(at.x / (1 - (at.y + 2) * 0.16), at.y + 2), vec2(2, 1.15))
  marbling =
    smoothstep(0.1, 0.5, sin(at.y * 5 + cos(at.x * 3) * 1.2)) * smoothstep(-1.7, -2.2, at.y)
  paint = coat(paint, ink, light.cover(shell - 0.12))
  paint = coat(
    paint,
    coral.mix(srgb(0x1f2c4a), smoothstep(-1.5, -2.1, at.y)).mix(srgb(0x62d6d0), marbling * 0.8),
    light.cover(shell),
  )

  paint = @with_claw(paint, at, light)
  (paint.rgb() * light.ambient.mix(light.underground(), 0.7)).with_alpha(paint.a)
    * light.cover(level.y - 0.3)
}

fn Fiddler.legs(self, at: Vec2, side: F32) -> F32 {
  var nearest: F32 = 9
  for k in 0..3 {
    swing = @stride + F32(k) * 2.1 + side
    knee = vec2(2.2 + F32(k) * 0.5, -1.5 - F32(k) * 0.4)
    foot = vec2(2.1 + F32(k) * 0.9 + cos(swing) * 0.4, min(sin(swing), 0) * 0.4)
    nearest =
      min(nearest, min(limb(at, vec2(1, -1.5), knee, 0.24, 0.22), limb(at, knee, foot, 0.22, 0.07)))
  }

  nearest
}

// The claw lies across its face, and swings up and outward about the elbow.
fn Fiddler.with_claw(self, paint: Rgba, at: Vec2, light: Light) -> Rgba {
  elbow = vec2(-2.9, -1.3 - @wave * 1.6)
  along = (at - elbow).rotate(direction(@wave * 1.75))
  palm = ellipse(along - vec2(1, 0), vec2(1.35, 0.95))
  thumb = limb(along, vec2(1.8, 0.45), vec2(4.3, 0.35), 0.42, 0.1)
  finger = limb(along, vec2(1.8, -0.5), vec2(4.3, -0.1 - @wave * 1.1), 0.38, 0.1)
  edge = min(merge(palm, min(thumb, finger), 0.3), limb(at, vec2(-1.6, -1.7), elbow, 0.35, 0.4))
  color = srgb(0xff6a24).mix(srgb(0xfff0d0), smoothstep(1.4, 3.4, along.x))
    * (1 - along.y * 0.2).clamp(0.6, 1.2)
  coat(coat(paint, ink, light.cover(edge - 0.12) * 0.8), color, light.cover(edge))
}
