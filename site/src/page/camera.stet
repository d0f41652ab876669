// The part of the world that the window shows. A `spot` is a place in the window, from (0, 0) at
// its top left to (1, 1).
import shading { Camera2d, Vec2, vec2 }
import ../life/flats

// The whole scene, from the clouds to the bottom of the burrows.
const scene_size = vec2(flats.width, 140)
const scene_center = vec2(flats.width / 2, -16)

// A tall window shows only a part of the flats, since the whole would be too small to see.
const tallest_view: F32 = 190
const closest_zoom: F32 = 4

// `aspect` is the window's width over its height.
pub type Camera { aspect: F32 = 1.6, zoom: F32 = 1, center: Vec2 = scene_center }

pub fn Camera.new() -> Camera { Camera {} }

pub fn Camera.resize(edit self, aspect: F32) {
  @aspect = aspect
  @stay_in_scene()
}

fn Camera.widest_size(self) -> Vec2 {
  vec2(@aspect, 1) * (scene_size.x / @aspect).clamp(scene_size.y, tallest_view)
}

pub fn Camera.view(self) -> Camera2d {
  size = @widest_size() / @zoom
  Camera2d { top_left: @center - size / 2, size }
}

// The place in the world that's drawn at a spot.
pub fn Camera.place_at(self, spot: Vec2) -> Vec2 { @view().top_left + spot * @view().size }

// The reverse of `place_at`.
pub fn Camera.spot_of(self, place: Vec2) -> Vec2 { (place - @view().top_left) / @view().size }

// Zooms by `scale`, and moves so that what was drawn at one spot is now at the other.
pub fn Camera.drag(edit self, from: Vec2, to: Vec2, scale: F32) {
  held = @place_at(from)
  @zoom = (@zoom * scale).clamp(1, closest_zoom)
  @center += held - @place_at(to)
  @stay_in_scene()
}

// Centers on x, unless it's well inside the view already.
pub fn Camera.bring_into_view(edit self, x: F32) {
  if (x - @center.x).abs() > @view().size.x / 2 - 20 { @center.x = x }
  @stay_in_scene()
}

fn Camera.stay_in_scene(edit self) {
  slack = (scene_size.max(@widest_size()) - @view().size) / 2
  @center = @center.max(scene_center - slack).min(scene_center + slack)
}
