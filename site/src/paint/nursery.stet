// A burrow in the cutaway: its water-filled tunnel, and the silver pocket of air in its dome.
import shading {
  Quad, Rgb, Rgba, Vec2, abs, exp, mix, noise, saturate, sin, smoothstep, srgb, vec2,
}
import ../life/burrow { Burrow, bend_radius, dome_radii, tunnel_radius }
import ../life/father { Father }
import ../life/flats { Flats }
import ../rules/chamber { in_mouthfuls }
import ./light { Light }
import ./profile { Surface }
import ./shapes { coat, ellipse, limb, merge }

const silver = srgb(0xeef6ff)
const tarnish = srgb(0x575465)

// `level` is how far down the dome the air reaches, from 0 to 1. `shine` is 1 for fresh air and 0
// for stale, and `slosh` is the height of the waves that a new mouthful makes.
pub data Nursery { burrow: Burrow, door_y: F32, level: F32, shine: F32, slosh: F32 }

pub fn Nursery.of(father: Father, ground: Flats) -> Nursery {
  (oxygen, air) =
    (in_mouthfuls(father.nest.chamber.oxygen), in_mouthfuls(father.nest.chamber.air()))
  Nursery {
    burrow: father.burrow,
    door_y: father.burrow.door(ground).y,
    level: level_for(father.swell),
    shine: oxygen / max(air, 0.01),
    slosh: min(abs(air - father.swell), 1) * 0.8,
  }
}

// The first mouthful covers the eggs, and the later ones push the water down below them.
pub fn level_for(mouthfuls: F32) -> F32 {
  0.47 * min(mouthfuls, 1) + 0.6 * (1 - exp(-max(mouthfuls - 1, 0) / 4.5))
}

pub fn Nursery.quad(self) -> Quad {
  (top_left, bottom_right) =
    (vec2(@burrow.x - 9, @door_y - 8), vec2(@burrow.x + 34, @burrow.bend_y + 13))
  Quad.rectangle(top_left.mix(bottom_right, 0.5), bottom_right - top_left, 0)
}

fn Nursery.hollow(self, at: Vec2) -> F32 {
  funnel = 1.7 * smoothstep(5, -1, at.y - @door_y)
  off_course = if at.y < @burrow.bend_y {
    abs(at.x - @burrow.shaft_x(at.y, @door_y)) - funnel
  } else {
    abs((at - @burrow.bend_center()).length() - bend_radius)
  }

  dome = @burrow.dome_center()
  neck = limb(at, vec2(dome.x, @burrow.bend_y), dome, tunnel_radius, tunnel_radius)
  min(off_course - tunnel_radius, merge(neck, ellipse(at - dome, dome_radii), 2.5))
    + (noise(at * 0.55) - 0.5) * 0.45
}

pub fn Nursery.color_at(self, at: Vec2, surface: Surface, light: Light) -> Rgba {
  hollow = @hollow(at)
  depth = at.y + surface.height
  in_dome = (at - @burrow.dome_center()) / dome_radii

  // The father plasters the walls smooth, and fresh air lights the mud around it.
  var paint = coat(shading.transparent, shading.black, 0.4 * smoothstep(2.6, 0.6, hollow))
  glow = smoothstep(2.2, 0.8, (in_dome + vec2(0, 0.15)).length()).powi(2) * @shine * @level
  paint += (srgb(0xa8d0ff) * (glow * (0.24 + light.night * 0.16))).with_alpha(0)
  plaster =
    srgb(0xb08d68).mix(srgb(0x7d7284), smoothstep(0, 45, depth)) * (0.75 + noise(at * 1.6) * 0.4)
  paint = coat(paint, plaster * light.underground(), light.cover(hollow - 0.65))
  paint = coat(paint, @water(at, hollow, light), light.cover(hollow))
  paint = @with_pocket(paint, in_dome, hollow, light)
  @with_rim(paint * light.cover(0.1 - depth), vec2(at.x - @burrow.x, depth), light)
}

// A burrow stays full of water, to a little way below its door.
fn Nursery.water(self, at: Vec2, hollow: F32, light: Light) -> Rgb {
  daylight = exp(-max(at.y - @door_y, 0) / 16)
  water = srgb(0x17434e).mix(srgb(0x3f9484), daylight) * (0.55 + 0.6 * smoothstep(0, -2.4, hollow))
  below_table = at.y - min(@door_y + 3.5, -light.sea_level) + sin(at.x * 1.5 + light.time * 3) * 0.1
  meniscus = light.haze * (0.5 * smoothstep(0.35, 0, abs(below_table)))
  (srgb(0x35261f).mix(water, light.cover(-below_table)) + meniscus) * light.underground()
}

// From below, trapped air looks like quicksilver. `at` is in the dome's radii, from its center.
fn Nursery.with_pocket(self, paint: Rgba, at: Vec2, hollow: F32, light: Light) -> Rgba {
  if at.length() > 1.15 { return paint }
  waves = sin(at.x * 7 + light.time * 9) * @slosh + sin(at.x * 5 - light.time * 1.7) * 0.09
  underside = (at.y + 1.04 - @level * 2) * dome_radii.y + waves
  edge = -merge(-hollow - 0.1, -underside, 1.6)

  swirl = sin(underside * 1.1 + at.x * 2 + noise(at * 1.4 + vec2(light.time * 0.25, @burrow.x)) * 4)
  mirror =
    mix(0.84, 1, smoothstep(-0.5, 0.5, swirl)) * mix(0.42, 1.05, smoothstep(-11, -0.5, underside))
  tone = srgb(0x8fb0d8).mix(silver, mirror).mix(tarnish, smoothstep(0.95, 0.05, @shine)) * mirror
  rim = smoothstep(-0.55, -0.1, edge) * (0.15 + @shine * 0.7)
  lit_water = silver * (
    0.16 * @shine * saturate(@level * 3) * exp(-max(underside, 0) / 1.6)
      * smoothstep(1.15, 0.9, at.length()) * light.cover(hollow)
  )
  coat(paint + lit_water.with_alpha(0), tone + silver * rim, light.cover(edge))
}

// The pellets that he has spat out make a low rim. `at` is measured from the door.
fn Nursery.with_rim(self, paint: Rgba, at: Vec2, light: Light) -> Rgba {
  side = vec2(abs(at.x), at.y)
  var nearest: F32 = 9
  for pellet in [vec2(4.5, -0.2), vec2(6, 0), vec2(5.1, -1.1)] {
    nearest = min(nearest, (side - pellet).length() - 0.85)
  }

  clay = srgb(0x8d7a70) * (0.7 + smoothstep(0, -0.8, nearest) * 0.5)
  coat(paint, clay * light.ambient, light.cover(nearest))
}
