// The sky and the far shore. The wet mud and the sea mirror both.
import shading { Rgb, Vec2, abs, exp, noise, rgb, saturate, sin, smoothstep, srgb, vec2 }
import ../life/shore { horizon }
import ./light { Light }
import ./shapes { lumps, nearest_dot }

// `blur` is from 0 to 1, and is more than 0 in a reflection.
pub fn color_at(at: Vec2, light: Light, blur: F32) -> Rgb {
  altitude = max(horizon - at.y, 0)
  from_orb = (at - light.orb_at).length()
  var color = light.zenith.mix(light.haze, exp(-altitude / 15))
  color += light.orb * (exp(-from_orb / 22) * 0.2 + exp(-from_orb / 5) * 0.4)
  color += light.orb * (smoothstep(3.3 + blur * 3, 3 - blur * 3, from_orb) * 2)
  color += rgb(0.8, 0.85, 1) * (stars(at, light) * (1 - blur) * smoothstep(3, 14, altitude))
  color = with_clouds(color, vec2(at.x, altitude), from_orb, light)
  with_far_shore(color, vec2(at.x, altitude), light, light.pixel + blur * 0.8)
}

fn stars(at: Vec2, light: Light) -> F32 {
  dot = nearest_dot(at / 3.2)
  twinkle = 0.7 + 0.3 * sin(light.time * 2 + dot.luck * 90)
  smoothstep(0.09, 0.02, dot.offset.length()) * dot.luck.powi(5) * twinkle * light.night
}

// Here and below, the y of `place` is its altitude above the horizon.
fn with_clouds(sky: Rgb, place: Vec2, from_orb: F32, light: Light) -> Rgb {
  drift = vec2((place.x - light.time * 0.35) * 0.026, (place.y + 6).sqrt() * 1.15)
  thickness = lumps(drift)
  sunny_side = saturate(0.55 + (thickness - lumps(drift + vec2(0, 0.16))) * 5)
  shade = light.zenith.mix(light.haze, 0.55)
  bright = light.haze * 0.6
    + light.ambient * 0.35 * (1 - light.night)
    + light.orb * exp(-from_orb / 26) * 0.5
  sky.mix(
    shade.mix(bright, sunny_side),
    smoothstep(0.53, 0.66, thickness) * smoothstep(2, 9, place.y) * 0.9,
  )
}

// Limestone hills stand behind two lines of mangroves, which part where the bay opens to the sea.
fn with_far_shore(sky: Rgb, place: Vec2, light: Light, softness: F32) -> Rgb {
  if place.y > 20 { return sky }
  inland = smoothstep(14, 70, abs(place.x - 74))
  hills = smoothstep(0.35, 0.9, noise(vec2(place.x * 0.07, 4.5))) * 12 + lumps(place * 0.3) * 2.5
  crowns = lumps(vec2(place.x * 0.45, place.y * 0.6))
  far_trees = inland * (2 + crowns * 3.5) - 0.6
  near_trees =
    smoothstep(112, 215, place.x) * (5 + noise(vec2(place.x * 0.11, 1)) * 6 + crowns * 4) - 1

  foliage = srgb(0x24594c) * light.ambient * (0.6 + crowns * 0.9)
  mist = light.haze.mix(light.zenith, 0.3)
  sky
    .mix(
      mist.mix(light.zenith * 0.7, 0.12 + place.y * 0.03),
      smoothstep(softness, -softness, place.y - hills * inland + 1),
    )
    .mix(foliage.mix(mist, 0.36), smoothstep(softness, -softness, place.y - far_trees))
    .mix(
      foliage.mix(mist, 0.16 * exp(-place.y / 4) + 0.04),
      smoothstep(softness, -softness, place.y - near_trees),
    )
}
