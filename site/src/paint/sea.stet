// The side of the sea, where the cutaway passes through it. It's laid over whatever is in the
// water.
import shading { Rgb, Vec2, abs, exp, fract, noise, rgb, sin, smoothstep, vec2 }
import ./light { Light }
import ./profile { Surface }

// How far a place is below the waves.
fn depth_at(at: Vec2, light: Light) -> F32 {
  at.y
    + light.sea_level
    + sin(at.x * 0.21 - light.time * 1.7) * 0.22
    + sin(at.x * 0.47 + light.time * 1.1) * 0.13
    + 0.3
}

// Whether a place is in the water, from 0 to 1.
fn wetness(at: Vec2, bed: Surface, light: Light) -> F32 {
  light.cover(-depth_at(at, light)) * light.cover(at.y + bed.height)
}

// How far the water bends the view of this place.
pub fn refraction(at: Vec2, bed: Surface, light: Light) -> Vec2 {
  sway = vec2(sin(at.y * 0.7 + light.time * 2), sin(at.x * 0.4 + light.time * 1.6))
  sway * (0.14 * wetness(at, bed, light))
}

pub fn over(behind: Rgb, at: Vec2, bed: Surface, light: Light) -> Rgb {
  depth = depth_at(at, light)
  if depth < -1 or at.y + bed.height > 1 { return behind }

  slant = at.x + depth * (at.x - light.orb_at.x) * -0.006
  beams =
    noise(vec2(slant * 0.16, light.time * 0.3)) * noise(vec2(slant * 0.43, light.time * 0.5 + 7))
  tinted = behind * rgb(0.8, 1, 0.98).mix(rgb(0.4, 0.68, 0.76), smoothstep(0, 26, depth))
  scattered = rgb(0.06, 0.2, 0.17) * light.ambient + rgb(0.2, 0.42, 0.32) * light.orb * beams
  waterline = light.haze * (0.6 * smoothstep(0.4, 0, abs(depth - 0.1)))
  behind.mix(tinted + scattered * exp(-depth / 11) + waterline, wetness(at, bed, light))
}

// A faint dashed line at the height of the coming high water. Each dash has a shadow, so that it
// shows against shining mud as well as in the dark.
pub fn with_high_mark(behind: Rgb, at: Vec2, height: F32, light: Light) -> Rgb {
  dash = light.cover(abs(fract(at.x / 4) - 0.5) * 4 - 1.2)
  (below, half_width) = (at.y + height, max(0.14, light.pixel * 0.7))
  shadow = light.cover(abs(below - 2 * half_width) - half_width) * dash
  line = light.cover(abs(below) - half_width) * dash
  (behind * (1 - 0.45 * shadow)).mix(rgb(0.8, 0.95, 1), (0.5 - 0.3 * light.night) * line)
}
