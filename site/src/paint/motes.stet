// The smallest things: bubbles, drops, clods and sparks of light.
import shading { Quad, Rgb, Rgba, Vec2, abs, exp, mix, smoothstep, srgb, vec2 }
import ../life/speck { Speck }
import ../life/traces { Traces }
import ../life/world { startle_reach }
import ./light { Light }

const silver = srgb(0xeef6ff)

// A ring lies flat on the ground, and so looks this much wider than it is tall.
const flattening: F32 = 2.6

pub type Shape = drop | bubble | ring | glow
pub data Mote { shape: Shape, at: Vec2, radius: F32, color: Rgb = silver, opacity: F32 = 1 }

pub fn of(traces: Traces, light: Light) -> List<Mote> {
  bubbles = traces.drifters.filter(one => one.kind == :bubble)
  bubbles.map(one => Mote { shape: :bubble, at: one.at, radius: mix(0.4, 0.95, one.luck) })
    + traces.specks.map(one => mote_for(one, light))
}

fn mote_for(one: Speck, light: Light) -> Mote {
  drop = Mote { shape: :drop, at: one.at, radius: one.radius, opacity: min(one.fade * 4, 1) }
  match one.kind {
    :fizz => Mote { ..drop, shape: :bubble }
    :splash => Mote { ..drop, color: light.haze.mix(silver, 0.5) }
    :clod => Mote { ..drop, color: srgb(0x5a4436) * light.underground() }
    :dead_egg => Mote { ..drop, color: srgb(0x767c8c) }
    :shock => Mote {
      shape: :ring,
      at: one.at,
      radius: startle_reach * (1.02 - one.fade.powi(2)),
      opacity: one.fade,
    }
  }
}

pub fn Mote.quad(self) -> Quad { Quad.square(@at, @radius + 0.4) }

pub fn Mote.color_at(self, at: Vec2, light: Light) -> Rgba {
  offset = (at - @at) / @radius
  distance = (offset * vec2(1, if @shape == :ring { flattening } else { 1 })).length()
  glint = smoothstep(0.35, 0.15, (offset + vec2(0.3, 0.35)).length())
  density = match @shape {
    :drop => 1
    :bubble => 0.25 + 0.75 * max(smoothstep(0.4, 1, distance), glint)
    :glow => exp(distance * -4.5) * 1.6 + smoothstep(0.22, 0.12, distance)
    :ring => smoothstep(0.88, 1, distance) + 0.4 * smoothstep(0.04, 0, abs(distance - 0.7))
  }

  @color.with_alpha(light.cover((distance - 1) * @radius) * @opacity * min(density, 1))
}
