// Small things that fly up or sink, and are soon gone.
import random { Rng }
import shading { Vec2, vec2 }
import ../rules/clock { tick }
import ./chance { between, within }

// `weight` pulls it down, `throw` is how fast it sets off, and `life` is in seconds.
pub table Kind | weight: F32 | throw: F32 | life: F32 | radius: F32 {
  fizz         | -45         | 7          | 0.45      | 0.6
  splash       | 90          | 17         | 0.5       | 0.35
  clod         | 90          | 19         | 0.55      | 0.5
  dead_egg     | 5           | 0          | 2.2       | 0.5
  shock        | 0           | 0          | 0.7       | 0
}

// `fade` falls from 1 to 0 over its life.
pub data Speck { kind: Kind, at: Vec2, velocity: Vec2, radius: F32, fade: F32 = 1 }

pub fn scatter(edit specks: List<Speck>, kind: Kind, at: Vec2, count: Int, edit rng: Rng) {
  for _ in 0..count {
    velocity = (within(edit rng, 0.8) - vec2(0, 1)) * kind.throw
    specks.push(Speck { kind, at, velocity, radius: kind.radius * between(edit rng, 0.6, 1.3) })
  }
}

pub fn Speck.step(edit self) {
  @velocity.y += @kind.weight * tick
  @at += @velocity * tick
  @fade -= tick / @kind.life
}
