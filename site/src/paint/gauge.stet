// A row of beads above each dome, one to a mouthful. Silver is the oxygen that's in store, and an
// amber ring is a mouthful that the father expects to need and hasn't yet got.
import shading { Quad, Rgba, Vec2, abs, saturate, srgb, vec2 }
import ../life/burrow { dome_radii }
import ../life/father { Father }
import ../rules/chamber { in_mouthfuls, mouthful }
import ./light { Light }
import ./shapes { coat }

const radius: F32 = 0.85
const spacing: F32 = 2.3
const beads_to_a_row = 8

// `stored` is the share of this mouthful that he has.
pub data Bead { at: Vec2, stored: F32, is_lacking: Bool }

pub fn of(father: Father) -> List<Bead> {
  oxygen = father.nest.chamber.oxygen

  // While his door is shut, there's nothing that he can do about a shortfall.
  need = if father.is_shut_in() { 0 } else { father.need() }
  count = max(oxygen, need).ceil_div(mouthful)
  List.filled_by(count, k => {
    (row, place) = (k / beads_to_a_row, k % beads_to_a_row)
    across = F32(place) - F32(min(count, beads_to_a_row) - 1) / 2
    Bead {
      at: father.burrow.dome_center()
        + vec2(across, -1.3 - F32(row)) * spacing
        - vec2(0, dome_radii.y),
      stored: saturate(in_mouthfuls(oxygen) - F32(k)),
      is_lacking: oxygen < min(need, (k + 1) * mouthful),
    }
  })
}

pub fn Bead.quad(self) -> Quad { Quad.square(@at, spacing / 2) }

pub fn Bead.color_at(self, at: Vec2, light: Light) -> Rgba {
  offset = at - @at
  inside = light.cover(offset.length() - radius)
  ring = if @is_lacking { srgb(0xffa62e) } else { srgb(0x9fb2c8) }
  filled = light.cover((1 - 2 * @stored) * (radius + light.pixel) - offset.y)
  var paint = coat(shading.transparent, srgb(0x1c1820), inside * 0.7)
  paint = coat(paint, srgb(0xeef6ff) * (0.85 - offset.y * 0.3), inside * filled)
  coat(
    paint,
    ring,
    light.cover(abs(offset.length() - radius) - (if @is_lacking { 0.16 } else { 0.06 })),
  )
}
