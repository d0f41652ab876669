// A worm at a father's door. It's laid along the mud as that's shaped now, and ripples from end to
// end.
import shading { Quad, Rgba, Vec2, abs, mix, sin, smoothstep, srgb, vec2 }
import ../life/father { Father }
import ../life/flats { Flats }
import ./light { Light }
import ./profile { Surface }
import ./shapes { coat }

const ink = srgb(0x3a1024)
const pink = srgb(0xff6fa8)
const half_length: F32 = 3.6
const radius: F32 = 0.7

// `at` is the mud under its middle.
pub data Worm { at: Vec2 }

// It reaches from the door toward the right, so that he meets its end as he stands at his porch.
pub fn Worm.of(father: Father, ground: Flats) -> Worm? {
  if not father.has_worm() { return none }
  x = father.burrow.x + 1 + half_length
  Worm { at: vec2(x, -ground.height_at(x)) }
}

// There's room for it to lie on the steepest mud.
pub fn Worm.quad(self) -> Quad { Quad.square(@at, 3 * half_length) }

pub fn Worm.color_at(self, place: Vec2, bed: Surface, light: Light) -> Rgba {
  offset = place.x - @at.x
  along = offset.clamp(-half_length, half_length)
  phase = along * 1.5 + light.time * 8 + @at.x
  spine = -bed.height - radius - 0.75 * (1 + sin(phase))

  // Where the spine slopes, the same thickness takes up more height.
  across = (place.y - spine) / mix(1.4, 1, sin(phase).powi(2))
  edge = vec2(offset - along, across).length() - radius
  saddle = smoothstep(0.7, 0.4, abs(along - 1.6))
  skin = pink.mix(srgb(0xffc4d8), saddle * 0.7) * (1 - across * 0.3 + sin(offset * 7) * 0.07)

  // It's lit like the cutaway, and outlined, so that it stands out by night and by day.
  outline = coat(shading.transparent, ink, light.cover(edge - 0.22) * 0.85)
  coat(outline, skin * light.underground(), light.cover(edge))
}
