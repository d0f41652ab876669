// The eggs on the ceiling of a dome.
import shading { Quad, Rgba, Vec2, abs, direction, sin, smoothstep, srgb, vec2 }
import ../life/father { Father }
import ../rules/brood { ripe_age }
import ./light { Light }
import ./shapes { coat }

const radius: F32 = 0.5

// `ripeness` runs from 0 to 1. `pallor` is 1 for an egg that has no oxygen.
pub data Egg { at: Vec2, ripeness: F32, pallor: F32, seed: F32 }

// A new brood appears one egg after another, while the mother is there.
pub fn of(father: Father) -> List<Egg> {
  brood = father.nest.brood
  List.filled_by(min(brood.eggs, brood.age / 2), k => Egg {
    at: father.burrow.egg_place(k),
    ripeness: F32(brood.age) / F32(ripe_age),
    pallor: if father.nest.is_suffocating() { 1 } else { 0 },
    seed: F32(k) * 2.4,
  })
}

pub fn Egg.quad(self) -> Quad { Quad.square(@at, radius * 1.6) }

// An egg turns from yellow to coral as it ripens, grows two eyes, and at last begins to wriggle.
pub fn Egg.color_at(self, at: Vec2, light: Light) -> Rgba {
  wriggle = sin(light.time * 7 + @seed * 5) * smoothstep(0.66, 1, @ripeness) * (1 - @pallor)
  offset = at - @at - direction(@seed) * (wriggle * 0.07)
  yolk = srgb(0xffc933).mix(srgb(0xff7a4d), @ripeness).mix(srgb(0x8f96a8), @pallor * 0.8)
  shell = yolk * (1.15 - 0.7 * smoothstep(0.15, 0.65, (offset + vec2(0.1, 0.12)).length()))
  face = offset.rotate(direction(@seed + wriggle * 0.6))
  eyes = light.cover((vec2(abs(face.x), face.y) - vec2(0.17, 0.08)).length() - 0.11)
  color = shell.mix(srgb(0x1a1420), eyes * smoothstep(0.3, 0.45, @ripeness))
  coat(shading.transparent, color, light.cover(offset.length() - radius))
}
