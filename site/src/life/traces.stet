// The bubbles, fry and specks that show what has happened in the nests. They're made from each
// nest's books, and have no effect on them.
import random { Rng }
import shading { Vec2, vec2 }
import ../rules/chamber { mouthful }
import ../rules/nest { Nest }
import ./drifter { Drifter }
import ./father { Father }
import ./flats { Flats }
import ./speck { Speck }

// Each bubble that leaves a burrow stands for this much air.
const air_in_a_bubble = mouthful / 14

pub type Traces {
  pub readonly drifters: List<Drifter> = [],
  pub readonly specks: List<Speck> = [],
  rng: Rng,
}

pub fn Traces.new() -> Traces { Traces { rng: random.new(0) } }

pub fn Traces.scatter(edit self, kind: speck.Kind, at: Vec2, count: Int) {
  speck.scatter(edit @specks, kind, at, count, edit @rng)
}

// Shows how a father's nest has changed in one tick.
pub fn Traces.record(edit self, before: Nest, father: Father, ground: Flats) {
  (now, burrow) = (father.nest, father.burrow)
  mouth = burrow.dome_center() + vec2(0, 4)
  if now.chamber.mouthfuls > before.chamber.mouthfuls { @scatter(:fizz, mouth, 8) }
  if now.lost > before.lost { @scatter(:dead_egg, burrow.egg_place(now.brood.eggs), 1) }
  for egg in 0..now.hatched - before.hatched {
    @drifters.push(Drifter.new(:fry, burrow.egg_place(egg), burrow, ground, edit @rng))
  }

  is_losing_air =
    father.duty == :flood or now.is_flooding or now.chamber.released > before.chamber.released
  if is_losing_air
      and now.chamber.air() / air_in_a_bubble < before.chamber.air() / air_in_a_bubble {
    @drifters.push(Drifter.new(:bubble, mouth, burrow, ground, edit @rng))
  }
}

pub fn Traces.step(edit self, ground: Flats, sea_level: F32) {
  for edit one in @drifters { one.step(ground, sea_level) }
  for edit one in @specks { one.step() }
  for one in @drifters {
    if one.kind == :bubble and one.life <= 0 {
      speck.scatter(edit @specks, :splash, one.at, 2, edit @rng)
    }
  }

  @drifters.retain(one => one.life > 0)
  @specks.retain(one => one.fade > 0)
}
