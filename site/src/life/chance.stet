// Random numbers of the kinds that creatures need.
import math { tau }
import random { Rng }
import shading { Vec2, direction, mix }

pub fn between(edit rng: Rng, low: F32, high: F32) -> F32 { mix(low, high, F32(rng.float())) }

// 1 for right or -1 for left.
pub fn either_way(edit rng: Rng) -> F32 {
  if rng.chance(0.5) { 1 } else { -1 }
}

// A place within this distance of (0, 0).
pub fn within(edit rng: Rng, radius: F32) -> Vec2 {
  angle = between(edit rng, 0, tau)
  direction(angle) * (between(edit rng, 0, 1).sqrt() * radius)
}
