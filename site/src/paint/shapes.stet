// What the shaders build their shapes and patterns from. A shape is a function that gives the
// distance to its edge, which is negative inside it.
import shading { Vec2, floor, noise, vec2 }

// Noise at three scales, from 0 to 1. Each is turned, which hides the grid.
pub fn lumps(at: Vec2) -> F32 {
  noise(at) * 0.57
    + noise(at.rotate(vec2(1.7, 1.2))) * 0.29
    + noise(at.rotate(vec2(2.3, 4.1))) * 0.14
}

// A scatter of dots, one to each square of a grid. `luck` runs from 0 to 1, and differs by dot.
pub data Dot { offset: Vec2, luck: F32 }

pub fn nearest_dot(at: Vec2) -> Dot {
  cell = at.map(floor)
  center =
    cell + vec2(noise(cell + vec2(31, 7)), noise(cell + vec2(5, 59))) * 0.5 + vec2(0.25, 0.25)
  Dot { offset: at - center, luck: noise(cell) }
}
