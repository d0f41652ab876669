// What leaves a nursery: bubbles of air, and the fry. Both follow the tunnel to the door. From
// there a bubble rises and bursts, and a fry makes for the open sea.
import random { Rng }
import shading { Vec2, direction, mix, saturate, sin, vec2 }
import ../rules/clock { tick }
import ./burrow { Burrow }
import ./chance { between, within }
import ./flats { Flats }

pub type Kind = bubble | fry

// A drifter is out of the burrow when it's this near the start of the route.
const doorway: F32 = 7

// `inside` is how far along the route it's making for, and `lane` keeps it apart from the others.
// `luck` is from 0 to 1, and sets its pace and size. `life` is the seconds that it has left
// outside the burrow.
pub type Drifter {
  pub readonly kind: Kind,
  pub readonly at: Vec2,
  pub readonly velocity: Vec2 = Vec2.zero(),
  pub readonly luck: F32,
  pub readonly life: F32 = 24,
  age: F32 = 0,
  burrow: Burrow,
  inside: F32,
  lane: Vec2,
}

pub fn Drifter.new(kind: Kind, at: Vec2, burrow: Burrow, ground: Flats, edit rng: Rng) -> Drifter {
  // The fry mill about in the dome for a while, and so leave in a stream.
  dawdle = if kind == :fry { between(edit rng, 12, 75) } else { 4 }
  lane = within(edit rng, 1.5)
  Drifter {
    kind,
    at,
    luck: between(edit rng, 0, 1),
    burrow,
    inside: burrow.route(ground).length() + dawdle,
    lane,
  }
}

pub fn Drifter.step(edit self, ground: Flats, sea_level: F32) {
  @age += tick
  if @inside > doorway {
    wanted = @follow_tunnel(ground, sea_level)
    @velocity = @velocity.mix(wanted, 20 * tick)
  } else {
    @life -= tick
    @velocity = @velocity.mix(@cross_water(ground, sea_level), 3 * tick)
    if @at.y < 0.5 - sea_level { @reach_air() }
  }

  @at += @velocity * tick
}

// The fry hang back in the shaft until there's water enough over the door.
fn Drifter.is_waiting(self, ground: Flats, sea_level: F32) -> Bool {
  @kind == :fry and @inside < mix(16, 46, @luck) and not @burrow.is_covered(ground, sea_level - 5)
}

// This and the next return the velocity that it wants.
fn Drifter.follow_tunnel(edit self, ground: Flats, sea_level: F32) -> Vec2 {
  route = @burrow.route(ground)
  if @is_waiting(ground, sea_level) {
    return (route.at(max(@inside, 16) + sin(@age * 2 + @luck * 40)) + @lane - @at) * 3
  }

  @inside -= (if @kind == :fry { mix(15, 21, @luck) } else { 38 }) * tick
  if @inside > route.length() + 9 {
    swirl = @lane.rotate(direction(@age * (@luck - 0.5) * 5))
    return (@burrow.dome_center() + swirl * 4 - @at) * 2
  }

  (route.at(@inside) + @lane - @at) * 7
}

// Each fry has a depth that it likes, between the bed and the waves.
fn Drifter.cross_water(self, ground: Flats, sea_level: F32) -> Vec2 {
  wobble = sin(@age * 2.3 + @luck * 40)
  if @kind == :bubble { return vec2(wobble * 3, -9 - @luck * 6) }
  liked_y = -mix(ground.height_at(@at.x), sea_level, 0.55 + @lane.y * 0.2 + wobble * 0.09)
  vec2(-7.5 - @lane.x * 1.6, ((liked_y - @at.y) * 1.5).clamp(-9, 9))
}

// A bubble bursts. A fry that the water has left behind wriggles out of sight.
fn Drifter.reach_air(edit self) {
  @life = if @kind == :bubble { 0 } else { min(@life, 0.6) }
}

pub fn Drifter.opacity(self) -> F32 { saturate(@life / 0.6) }
