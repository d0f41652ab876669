// The smallest things: fry, bubbles, drops and clods.
import shading { Quad, Rgb, Rgba, Vec2, abs, exp, mix, sin, smoothstep, srgb, vec2 }
import ../life/speck { Speck }
import ../life/traces { Traces }
import ../life/world { startle_reach }
import ./light { Light }
import ./shapes { coat, ellipse }

const silver = srgb(0xeef6ff)

// A ring lies flat on the ground, and so looks this much wider than it is tall.
const flattening: F32 = 2.6

pub type Shape = drop | bubble | ring
pub data Mote { shape: Shape, at: Vec2, radius: F32, color: Rgb = silver, opacity: F32 = 1 }

pub fn of(traces: Traces, light: Light) -> List<Mote> {
  bubbles = traces.drifters.filter(one => one.kind == :bubble)
  bubbles.map(one => Mote { shape: :bubble, at: one.at, radius: mix(0.4, 0.95, one.luck) })
    + traces.specks.map(one => mote_for(one, light))
}

fn mote_for(one: Speck, light: Light) -> Mote {
  drop = Mote { shape: :drop, at: one.at, radius: one.radius, opacity: min(one.fade * 4, 1) }
  match one.kind {
    :fizz => Mote { ..drop, shape: :bubble }
    :splash => Mote { ..drop, color: light.haze.mix(silver, 0.5) }
    :clod => Mote { ..drop, color: srgb(0x5a4436) * light.underground() }
    :dead_egg => Mote { ..drop, color: srgb(0x767c8c) }
    :shock => Mote {
      shape: :ring,
      at: one.at,
      radius: startle_reach * (1.02 - one.fade.powi(2)),
      opacity: one.fade,
    }
  }
}

pub fn Mote.quad(self) -> Quad { Quad.square(@at, @radius + 0.4) }

pub fn Mote.color_at(self, at: Vec2, light: Light) -> Rgba {
  offset = (at - @at) / @radius
  distance = (offset * vec2(1, if @shape == :ring { flattening } else { 1 })).length()
  glint = smoothstep(0.35, 0.15, (offset + vec2(0.3, 0.35)).length())
  density = match @shape {
    :drop => 1
    :bubble => 0.25 + 0.75 * max(smoothstep(0.4, 1, distance), glint)
    :ring => smoothstep(0.88, 1, distance) + 0.4 * smoothstep(0.04, 0, abs(distance - 0.7))
  }

  @color.with_alpha(light.cover((distance - 1) * @radius) * @opacity * density)
}

// `heading` has a length of 1.
pub data Fry { at: Vec2, heading: Vec2, opacity: F32, seed: F32 }

pub fn fry(traces: Traces) -> List<Fry> {
  traces.drifters.filter(one => one.kind == :fry).map(one => Fry {
    at: one.at,
    heading: one.velocity.normalize() else vec2(0, 1),
    opacity: one.opacity(),
    seed: one.luck * 50,
  })
}

pub fn Fry.quad(self) -> Quad { Quad.square(@at, 2.6) }

// A fry is still the color of its egg, and it shines a little in the dark.
pub fn Fry.color_at(self, place: Vec2, light: Light) -> Rgba {
  offset = place - @at
  along = offset.dot(@heading)
  at = vec2(
    along,
    offset.dot(@heading.perpendicular())
      + sin(light.time * 19 + @seed + along * 2.5) * 0.22 * smoothstep(0.3, -1.7, along),
  )
  glow = srgb(0xffb060) * (exp(-offset.length_squared() * 0.8) * (0.12 + light.night * 0.4))
  flesh = srgb(0xffd070).mix(srgb(0xff7a4d), smoothstep(0.3, -0.9, at.x)) * 1.3
  tail = max(abs(at.y) + (at.x + 0.7) * 0.8, -at.x - 1.5 + (0.6 - abs(at.y)) * 0.4)
  paint = coat(
    glow.with_alpha(0),
    flesh,
    light.cover(min(ellipse(at - vec2(0.1, 0), vec2(1.15, 0.5)), tail)),
  )
  coat(paint, srgb(0x1a1420), light.cover((at - vec2(0.65, 0)).length() - 0.21)) * @opacity
}
