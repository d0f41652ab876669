// The flats behind the cutaway. A place there has an x and a `nearness`, which is the scale that
// things are drawn at: 1 at the cutaway, and 0 at the horizon.
import shading { Vec2, abs, mix, noise, smoothstep, vec2 }
import ./flats

const eye_height: F32 = 58
pub const horizon: F32 = -eye_height

// Where something at this height and nearness is drawn.
pub fn y_of(height: F32, nearness: F32) -> F32 { horizon + (eye_height - height) * nearness }

// The reverse of `y_of`.
pub fn nearness_of(height: F32, y: F32) -> F32 { max((y - horizon) / (eye_height - height), 0.002) }

// Where a place would be on a map, which is what patterns on the ground go by.
pub fn on_map(x: F32, nearness: F32) -> Vec2 { vec2(x - flats.width / 2, 150) / nearness }

// The height of the mud, given its height at the cutaway in front. Farther back it breaks into
// banks and creeks, and at last it sinks into the open sea.
pub fn ground_height(front: F32, x: F32, nearness: F32) -> F32 {
  place = on_map(x, nearness)
  banks = noise(place * 0.008 + vec2(5.6, 6.1)) * 0.86 + noise(place * 0.03) * 0.14
  creek = smoothstep(0.12, 0, abs(banks - 0.47)) * smoothstep(0.8, 0.6, nearness)
  slope = x.clamp(-60, 260) * 0.075 - 3 + banks * 10 + smoothstep(185, 235, x) * 12
  far = mix(slope, -8, max(creek * 0.95, smoothstep(0.42, 0.12, nearness)))
  hummocks = (noise(place * vec2(0.07, 0.11)) - 0.5) * 3.2 * smoothstep(1, 0.94, nearness)
  mix(front, far, smoothstep(0, 1, (1 - nearness).clamp(0, 1).pow(0.7) * 2.1)) + hummocks
}
