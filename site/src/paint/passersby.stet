// Creatures that take no part in the story: egrets, fireflies, and a shoal that comes
// in with the tide. They have no state, since the time alone says where each one is.
import shading { cos, direction, mix, modulo, random, rgb, sin, smoothstep, srgb, vec2 }
import ../life/flats { Flats }
import ./light { Light }
import ./mangrove { great_crown }
import ./minnow { Minnow }
import ./motes { Mote }
import ./twig { Twig }

// A skein of five crosses the bay, and starts again once it's well out of sight.
pub fn egrets(light: Light) -> List<Twig> {
  List.filled_by(5, k => k).flat_map(k => {
    x = 400 - modulo(light.time * 6 + 245 - F32(k) * 8, 620)
    at = vec2(x, -72 + F32(k) * 1.5 + sin(light.time * 0.5 + F32(k) * 2) * 0.8)
    beat = light.time * 4.5 + F32(k) * 1.3
    elbow = vec2(0.2, sin(beat) * 1.4)
    tip = elbow + vec2(0.9, sin(beat - 0.7) * 1.5)
    body = Twig {
      from: at - vec2(0.9, 0),
      to: at + vec2(1.2, 0.15),
      from_radius: 0.42,
      to_radius: 0.25,
      color: rgb(1.2, 1.2, 1.15),
    }

    [
      Twig {
        ..body,
        from: body.to,
        to: at + vec2(2.9, 0.4),
        from_radius: 0.09,
        to_radius: 0.06,
        color: srgb(0x303038),
      },
      Twig {
        ..body,
        from: at - vec2(1.7, 0.3),
        to: at - vec2(2.7, 0.15),
        from_radius: 0.14,
        to_radius: 0.05,
        color: srgb(0xf0b030),
      },
      Twig { ..body, to: at - vec2(1.6, 0.3), to_radius: 0.26 },
      body,
      Twig { ..body, from: at - vec2(0, 0.1), to: at + elbow, from_radius: 0.6, to_radius: 0.5 },
      Twig { ..body, from: at + elbow, to: at + tip, from_radius: 0.5, to_radius: 0.1 },
    ]
  })
}

// Mangrove fireflies gather in one tree, and flash nearly all together.
pub fn fireflies(light: Light) -> List<Mote> {
  List.filled_by(if light.night > 0 { 70 } else { 0 }, k => {
    (luck, distance) = (random(k), random(k + 100).sqrt())
    wander = vec2(sin(light.time * 0.4 + luck * 50), cos(light.time * 0.53 + luck * 70)) * 2.5
    flash = smoothstep(-0.2, 1, sin(light.time * 2.6 + luck * 1.6))
    Mote {
      shape: :glow,
      at: great_crown + direction(F32(k) * 2.4) * vec2(38, 17) * distance + wander,
      radius: 1.6,
      color: rgb(1.5, 1.7, 0.3),
      opacity: light.night * mix(0.2, 1, flash),
    }
  })
}

// The shoal swims up the flats wherever the water is deep enough.
pub fn shoal(ground: Flats, light: Light) -> List<Minnow> {
  List.filled_by(26, k => {
    x = modulo(light.time * 9 - random(k) * 46, 300) - 40
    (bed, phase) = (ground.height_at(x), x * 0.09 + random(k + 50) * 1.5)
    Minnow {
      at: vec2(x, -mix(bed, light.sea_level, 0.25 + random(k + 100) * 0.45 + sin(phase) * 0.1)),
      heading: direction(cos(phase) * -0.2),
      size: 1.3 + random(k + 150) * 0.6,
      head: srgb(0xdcecf0) * light.underground(),
      tail: srgb(0x8fb4cc) * light.underground(),
      opacity: smoothstep(6, 10, light.sea_level - bed) * smoothstep(-40, -25, x) * 0.85,
      seed: F32(k),
    }
  })
}
