// The light at one moment. Everything is colored by it, which makes the parts look like one place.
import math { pi }
import shading { Rgb, Vec2, cos, fract, rgb, sin, smoothstep, srgb, vec2 }
import ../life/flats
import ../life/shore { horizon }
import ../rules/clock { second, tick }

const day_ticks = 330 * second

// The share of a day for which the sun is up, and how far into one the world begins.
const daytime: F32 = 0.68
const first_morning: F32 = 0.085

// An F32 can't count seconds finely for long, so the waves and clouds start over after this many
// days.
const days_before_repeat = 24

// `orb` is the sun, or at night the moon. `pixel` is a pixel's size in the world's units.
pub data Light {
  time: F32,
  night: F32,
  orb_at: Vec2,
  orb: Rgb,
  zenith: Rgb,
  haze: Rgb,
  ambient: Rgb,
  sea_level: F32,
  pixel: F32,
}

pub fn Light.new(ticks: Size, sea_level: F32, pixel: F32) -> Light {
  hour = fract(F32(ticks % day_ticks) / F32(day_ticks) + first_morning)
  is_day = hour < daytime
  arc = pi * (if is_day { hour / daytime } else { (hour - daytime) / (1 - daytime) })
  sun_height = if is_day { sin(arc) } else { -sin(arc) }
  (day, night) = (smoothstep(0.05, 0.8, sun_height), smoothstep(0, -0.55, sun_height))
  orb = if is_day { rgb(1.6, 0.62, 0.2).mix(rgb(1.3, 1.15, 0.85), day) } else { rgb(0.5, 0.6, 0.8) }
  Light {
    time: F32(ticks % (day_ticks * days_before_repeat)) * tick,
    night,
    orb_at: vec2(flats.width / 2 - cos(arc) * 52, horizon + 4 - sin(arc) * 25),
    orb: orb * smoothstep(0, 0.16, sin(arc)),
    zenith: srgb(0x55609c).mix(srgb(0x4f9fcf), day).mix(srgb(0x0c1636), night),
    haze: srgb(0xffa878).mix(srgb(0xe6efdf), day).mix(srgb(0x2c4470), night),
    ambient: rgb(0.86, 0.66, 0.62).mix(rgb(1.05, 1.02, 0.96), day).mix(rgb(0.2, 0.28, 0.48), night),
    sea_level,
    pixel,
  }
}

// The cutaway is lit like a case in a museum, so that it can still be read at night.
pub fn Light.underground(self) -> Rgb { @ambient.mix(rgb(0.95, 0.95, 1), 0.35) }

// How much of a pixel a shape covers, given the distance to its edge, which is negative inside.
pub fn Light.cover(self, distance: F32) -> F32 { smoothstep(@pixel, -@pixel, distance) }
