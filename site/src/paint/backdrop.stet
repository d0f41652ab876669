// All that lies behind the cutaway: the sky, the shining flats, and the sea that creeps over them.
import shading { Rgb, Vec2, abs, exp, mix, noise, saturate, sin, smoothstep, srgb, vec2 }
import ../life/shore { ground_height, horizon, nearness_of, on_map }
import ./light { Light }
import ./profile { Surface }
import ./shapes { lumps, nearest_dot }
import ./sky

const murk = srgb(0x2f8a80)

// A surface has a color of its own, and mirrors some share of the sky. `ripple` bends the
// reflection.
data Finish { color: Rgb, gloss: F32, ripple: F32 }

pub fn color_at(at: Vec2, front: Surface, light: Light) -> Rgb {
  if at.y < horizon { return sky.color_at(at, light, 0) }
  ground = mud_at(at, front, light)

  // Below the waterline, the view is through the side of the sea.
  if at.y > -light.sea_level {
    haziness = smoothstep(0, 13, -front.height - at.y)
    return (ground.color * 0.8).mix(murk * light.ambient * 0.6, 0.15 + 0.85 * haziness)
  }

  finish = with_sea(ground, at, front, light)
  below = at.y - horizon
  mirrored = vec2(at.x + finish.ripple * 5, horizon - below * 0.8 * (1 + finish.ripple * 0.6))
  glitter = exp(-(abs(at.x - light.orb_at.x) / (4 + below * 0.4)).powi(2))
    * smoothstep(0.08, 0.3, finish.ripple)
  reflection =
    sky.color_at(mirrored, light, 0.7) + light.orb * (glitter * smoothstep(0, 3, below) * 1.1)
  finish.color.mix(reflection, finish.gloss).mix(light.haze, exp(-below / 9) * 0.15)
}

// Mud is ribbed by the waves, and the troughs hold puddles.
fn mud_at(at: Vec2, front: Surface, light: Light) -> Finish {
  // The pattern follows the cutaway's humps for a little way back, and then lies flat.
  behind_cut = max(-front.height - at.y, 0)
  nearness = nearness_of(mix(8, front.height, exp(-behind_cut / 11) * 0.6), at.y)
  place = on_map(at.x, nearness)
  patches = lumps(place * vec2(0.022, 0.04) + vec2(4, 1))
  ribs = sin(place.y * 1.25 + lumps(place * 0.11) * 13) * smoothstep(0.35, 0.8, nearness)
  puddle = smoothstep(0.62, 0.645, patches + ribs * 0.03) * smoothstep(2, 6, behind_cut)

  growth = mix(smoothstep(0.5, 0.25, patches), front.algae, smoothstep(7, 1, behind_cut))
  var color = srgb(0x9c846e).mix(srgb(0x6a5a58), smoothstep(0.35, 0.64, patches))
  color = color.mix(srgb(0x7f8a48), growth * (0.2 + noise(place * 0.5) * 0.35)) * (1 + ribs * 0.1)
  pellet = nearest_dot(place * vec2(0.4, 0.3))
  color *= 1
    - smoothstep(0.2, 0.1, pellet.offset.length()) * smoothstep(0.6, 0.8, pellet.luck) * nearness
      * 0.5

  sheen = 0.04 + (1 - saturate(nearness)).powi(2) * 0.4 + smoothstep(0.5, 1, ribs) * patches * 0.14
  Finish {
    color: color * light.ambient,
    gloss: mix(sheen, 0.55, puddle),
    ripple: ribs * mix(0.17, 0.03, puddle),
  }
}

fn with_sea(ground: Finish, at: Vec2, front: Surface, light: Light) -> Finish {
  nearness = nearness_of(light.sea_level, at.y)
  place = on_map(at.x, nearness)
  waves = noise(place * vec2(0.09, 0.3) + vec2(-0.3, 0.5) * light.time) * 0.6
    + noise(place * vec2(0.26, 0.7) + vec2(0.5, 0.8) * light.time) * 0.4
  lapping = sin(light.time * 1.3 + place.x * 0.08) * 0.25 + waves * 0.7 - 0.35
  depth = light.sea_level
    - ground_height(front.height, at.x, nearness)
    + lapping * smoothstep(1, 0.95, nearness)

  wet = smoothstep(-0.1, 0.1, depth)
  bank = ground.color * (1 - 0.4 * smoothstep(-4, 0, depth))
  water = bank.mix(murk * light.ambient * (0.65 + waves * 0.6), saturate(0.25 + depth / 7))
  foam = smoothstep(0.55, 0.05, depth) * wet * smoothstep(0.3, 0.6, waves) * nearness
  Finish {
    color: bank.mix(water, wet) + light.ambient * (foam * 0.65),
    gloss: mix(
      ground.gloss,
      mix(0.9, 0.24, saturate(nearness)) + (waves - 0.5) * 0.3 * nearness,
      wet,
    ),
    ripple: mix(ground.ripple, waves - 0.5, wet),
  }
}
