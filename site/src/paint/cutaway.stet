// The cut face of the mud, in layers from the brown crust down to the blue clay that has no oxygen.
import shading { Rgb, Rgba, Vec2, abs, direction, exp, noise, sin, smoothstep, srgb, vec2 }
import ./light { Light }
import ./profile { Surface }
import ./shapes { lumps, nearest_dot }

pub fn color_at(at: Vec2, surface: Surface, light: Light) -> Rgba {
  depth = at.y + surface.height + noise(vec2(at.x * 0.8, 3)) * 0.3
  if depth < -1 { return shading.transparent }

  // The upper layers follow the surface, and the deep ones lie level.
  level =
    at.y + 9 + (surface.height - 9) * exp(-depth / 26) + (lumps(at * vec2(0.03, 0.07)) - 0.5) * 9
  var color =
    strata(level) * (0.86 + lumps(at * 1.1) * 0.2 + sin(level * 2.6 + noise(at * 0.2) * 3) * 0.04)
  color = with_cockles(with_grit(color, at, light), at, light)

  film = 0.3 + surface.algae * (0.2 + noise(vec2(at.x * 1.3, 9)) * 0.8)
  color *= 1 - 0.3 * smoothstep(film + 1.6, film, depth)
  color = color.mix(
    srgb(0xa08868).mix(srgb(0x7f8f3c), smoothstep(0.1, 0.6, surface.algae)),
    light.cover(depth - film),
  )
  color += light.haze * (0.22 * smoothstep(0.4, 0.05, depth))
  (color * light.ambient.mix(light.underground(), smoothstep(0, 8, depth))).with_alpha(
    light.cover(-depth)
  )
}

fn strata(level: F32) -> Rgb {
  srgb(0x866850)
    .mix(srgb(0x72543f), smoothstep(4.5, 5.2, level))
    .mix(srgb(0x836a52), smoothstep(11, 11.5, level))
    .mix(srgb(0x59423a), smoothstep(12.6, 13.4, level))
    .mix(srgb(0x47363c), smoothstep(21, 22, level))
    .mix(srgb(0x343245), smoothstep(31, 32, level))
    .mix(srgb(0x3c3d52), smoothstep(41, 41.5, level))
    .mix(srgb(0x252a40), smoothstep(42.6, 43.4, level))
    .mix(srgb(0x151a2c), smoothstep(50, 75, level))
}

// Pebbles, and crumbs of shell.
fn with_grit(mud: Rgb, at: Vec2, light: Light) -> Rgb {
  pebble = nearest_dot(at / 7)
  radius = (pebble.luck - 0.55) * 3
  edge = (pebble.offset * vec2(7, 10)).length() - radius + noise(at * 1.2) * 0.3
  stone = mud * (1.5 - pebble.offset.y * 7)
  crumb = nearest_dot(at / 1.7)
  shell = light.cover(crumb.offset.length() * 1.7 - 0.14) * smoothstep(0.7, 1, crumb.luck)
  (mud * (1 + shell * 1.4)).mix(stone, light.cover(edge) * smoothstep(0, 0.3, radius))
}

// Old cockle shells, each a ribbed fan that lies at its own angle.
fn with_cockles(mud: Rgb, at: Vec2, light: Light) -> Rgb {
  cockle = nearest_dot(at / 13 + vec2(0.4, 0.3))
  if cockle.luck < 0.7 { return mud }
  from_hinge = (cockle.offset * 13).rotate(direction(cockle.luck * 60)) + vec2(0, 1.1)
  ribs = sin(from_hinge.x.atan2(from_hinge.y + 0.3) * 19)
  edge = max(
    from_hinge.length() - 2.3 - ribs * 0.06,
    abs(from_hinge.x) * 0.75 - from_hinge.y * 0.7 - 0.25,
  )
  mud.mix(mud * (1.7 + ribs * 0.4) + srgb(0x403830), light.cover(edge) * smoothstep(42, 36, at.y))
}
