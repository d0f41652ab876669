// A very small fish: a fry, or one of the shoal.
import shading { Quad, Rgb, Rgba, Vec2, abs, exp, sin, smoothstep, srgb, vec2 }
import ../life/traces { Traces }
import ./light { Light }
import ./shapes { coat, ellipse }

// `heading` has a length of 1.
pub data Minnow {
  at: Vec2,
  heading: Vec2,
  size: F32,
  head: Rgb,
  tail: Rgb,
  glow: F32 = 0,
  opacity: F32,
  seed: F32,
}

// A fry is still the color of its egg, and it shines a little in the dark.
pub fn fry(traces: Traces, light: Light) -> List<Minnow> {
  traces.drifters.filter(one => one.kind == :fry).map(one => Minnow {
    at: one.at,
    heading: one.velocity.normalize() else vec2(0, 1),
    size: 0.72 + one.luck * 0.2,
    head: srgb(0xffd070) * 1.3,
    tail: srgb(0xff7a4d) * 1.3,
    glow: 0.1 + light.night * 0.3,
    opacity: one.opacity(),
    seed: one.luck * 50,
  })
}

pub fn Minnow.quad(self) -> Quad { Quad.square(@at, 2.6 * @size) }

pub fn Minnow.color_at(self, place: Vec2, light: Light) -> Rgba {
  offset = (place - @at) / @size
  along = offset.dot(@heading)
  swish = sin(light.time * 19 + @seed + along * 2.5) * 0.22 * smoothstep(0.3, -1.7, along)
  at = vec2(along, offset.dot(@heading.perpendicular()) + swish)

  trunk = ellipse(at - vec2(0.1, 0), vec2(1.15, 0.45))
  fork = max(abs(at.y) + (at.x + 0.7) * 0.8, -at.x - 1.5 + (0.6 - abs(at.y)) * 0.4)
  halo = @head * (exp(-offset.length_squared() * 0.8) * @glow)
  flesh = @head.mix(@tail, smoothstep(0.3, -0.9, at.x))
  paint = coat(halo.with_alpha(0), flesh, light.cover(min(trunk, fork) * @size))
  coat(paint, srgb(0x1a1420), light.cover((at - vec2(0.7, 0)).length() - 0.17)) * @opacity
}
