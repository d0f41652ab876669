// The part of the world that the window shows.
import shading { Camera2d, Vec2, vec2 }
import ../life/flats

// The whole scene, from the clouds to the bottom of the burrows.
const scene_size = vec2(flats.width, 140)
const scene_center = vec2(flats.width / 2, -16)

// `aspect` is the window's width over its height.
pub type Camera { aspect: F32 = 1.6 }

pub fn Camera.new() -> Camera { Camera {} }

pub fn Camera.resize(edit self, aspect: F32) { @aspect = aspect }

pub fn Camera.view(self) -> Camera2d {
  size = vec2(@aspect, 1) * (scene_size.x / @aspect).clamp(scene_size.y, 190)
  Camera2d { top_left: scene_center - size / 2, size }
}
