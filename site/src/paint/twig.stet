// A tapering stroke or a leaf. Trees, roots and birds are all made of these.
import shading { Quad, Rgb, Rgba, Vec2, saturate, sin, vec2 }
import ../life/shore
import ./light { Light }
import ./shapes { limb }

// `sway` is how far the wind moves it.
pub data Twig {
  from: Vec2,
  to: Vec2,
  from_radius: F32,
  to_radius: F32,
  color: Rgb,
  nearness: F32 = 1,
  sway: F32 = 0,
  is_leaf: Bool = false,
}

fn Twig.gust(self, time: F32) -> Vec2 {
  vec2(sin(time * 1.1 + @from.x * 0.12), sin(time * 1.7 + @from.y * 0.9) * 0.5) * @sway
}

pub fn Twig.quad(self, light: Light) -> Quad {
  Quad.stroke(@from, @to + @gust(light.time), max(@from_radius, @to_radius) + light.pixel * 2)
}

pub fn Twig.color_at(self, at: Vec2, light: Light) -> Rgba {
  span = @to + @gust(light.time) - @from
  along = saturate((at - @from).dot(span) / span.length_squared())
  across = (at - @from).dot(span.perpendicular()) / span.length()
  edge = if @is_leaf {
    limb(at, @from, @from + span, 0, 0) - @from_radius * along * (1 - along) * 4
  } else {
    limb(at, @from, @from + span, @from_radius, @to_radius)
  }

  // One side is in shade, and whatever is far away fades into the haze and sinks under the tide.
  lit = @color * light.ambient * (1 + 0.3 * (across / @from_radius).clamp(-1, 1))
  is_drowned = @nearness < 1 and at.y > shore.y_of(light.sea_level, @nearness)
  lit.mix(light.haze, (1 - @nearness) * 0.22)
    .with_alpha(if is_drowned { 0 } else { light.cover(edge) })
}
