// What the shaders build their shapes and patterns from. A shape is a function that gives the
// distance to its edge, which is negative inside it.
import shading { Rgb, Rgba, Vec2, abs, floor, mix, noise, saturate, vec2 }

// Noise at three scales, from 0 to 1. Each is turned, which hides the grid.
pub fn lumps(at: Vec2) -> F32 {
  noise(at) * 0.57
    + noise(at.rotate(vec2(1.7, 1.2))) * 0.29
    + noise(at.rotate(vec2(2.3, 4.1))) * 0.14
}

// A scatter of dots, one to each square of a grid. `luck` runs from 0 to 1, and differs by dot.
pub data Dot { offset: Vec2, luck: F32 }

pub fn nearest_dot(at: Vec2) -> Dot {
  cell = at.map(floor)
  center =
    cell + vec2(noise(cell + vec2(31, 7)), noise(cell + vec2(5, 59))) * 0.5 + vec2(0.25, 0.25)
  Dot { offset: at - center, luck: noise(cell) }
}

// This is exact only near the edge, which is where it matters.
pub fn ellipse(at: Vec2, radii: Vec2) -> F32 { ((at / radii).length() - 1) * min(radii.x, radii.y) }

// A line with round ends, whose radius changes evenly along it.
pub fn limb(at: Vec2, from: Vec2, to: Vec2, from_radius: F32, to_radius: F32) -> F32 {
  along = saturate((at - from).dot(to - from) / max((to - from).length_squared(), 0.0001))
  (at - from.mix(to, along)).length() - mix(from_radius, to_radius, along)
}

// Both shapes, with the corners between them filled in over this width.
pub fn merge(a: F32, b: F32, width: F32) -> F32 {
  min(a, b) - (max(width - abs(a - b), 0) / width).powi(2) * width / 4
}

// Lays a color over a picture whose colors are premultiplied by its alpha.
pub fn coat(under: Rgba, color: Rgb, cover: F32) -> Rgba { under.mix(color.opaque(), cover) }
