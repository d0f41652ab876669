// The mangroves, which stand on arching roots. They never change, so they're built only once.
import random { Rng }
import shading { Rgb, Vec2, direction, mix, saturate, srgb, vec2 }
import ../life/chance { between, within }
import ../life/shore
import ./twig { Twig }

const bark = srgb(0x6e5040)

// The top of the great tree's roots, and the middle of its crown.
const great_fork = vec2(213, -44)
pub const great_crown = vec2(211, -66)

// The tree on the bank, at the cutaway.
pub fn great_tree() -> List<Twig> { tree(great_fork, 1, 1, 7) }

// Young trees, far out on the flats.
pub fn far_trees() -> List<Twig> {
  [(F32(181), F32(0.3)), (F32(163), F32(0.33)), (F32(17), F32(0.36))].flat_map(((x, nearness)) => {
    fork = vec2(x, shore.y_of(shore.ground_height(0, x, nearness), nearness) - 17 * nearness * 0.9)
    tree(fork, nearness * 0.9, nearness, x.to_int_clamped())
  })
}

// The great tree's roots go on down through the cutaway.
pub fn buried_roots() -> List<Twig> {
  var twigs = List<Twig>(), rng = random.new(3)
  for k in 0..5 {
    add_root(edit twigs, vec2(202 + F32(k) * 6, -36), 1.6, 0.8, edit rng)
  }

  twigs
}

fn add_root(edit twigs: List<Twig>, from: Vec2, angle: F32, radius: F32, edit rng: Rng) {
  if radius < 0.1 { return }
  to = from + direction(angle) * (2 + radius * 4)
  twigs.push(Twig { from, to, from_radius: radius, to_radius: radius * 0.9, color: srgb(0xa98560) })
  add_root(
    edit twigs,
    to,
    mix(angle, 1.57, 0.3) + between(edit rng, -0.4, 0.4),
    radius * 0.9,
    edit rng,
  )
  if rng.chance(0.3) {
    add_root(edit twigs, to, angle + between(edit rng, -1.1, 1.1), radius * 0.45, edit rng)
  }
}

fn tree(fork: Vec2, size: F32, nearness: F32, seed: Int) -> List<Twig> {
  var wood = List<Twig>(), leaves = List<Twig>(), rng = random.new(seed)
  for k in 0..11 {
    foot = vec2((F32(k) - 5) * 3.7 + between(edit rng, -1, 1), if nearness < 1 { 17 } else { 50 })
    add_arch(edit wood, vec2(0, between(edit rng, -4, 2)), foot, bark * between(edit rng, 0.6, 1.2))
  }

  add_branch(edit wood, edit leaves, vec2(0, 2), -1.65, 1.7, edit rng)
  (wood + leaves.sorted_by(leaf => leaf.color.g)).map(twig => Twig {
    ..twig,
    from: fork + twig.from * size,
    to: fork + twig.to * size,
    from_radius: twig.from_radius * size,
    to_radius: twig.to_radius * size,
    sway: twig.sway * size,
    nearness,
  })
}

// A root springs out sideways from the trunk, and then drops to its foot.
fn add_arch(edit wood: List<Twig>, top: Vec2, foot: Vec2, color: Rgb) {
  var from = top
  for k in 1..=12 {
    progress = F32(k) / 12
    to = vec2(
      foot.x * (1 - (1 - progress).powi(if foot.y > 20 { 3 } else { 2 })),
      mix(top.y, foot.y, progress.powi(2)),
    )
    wood.push(Twig { from, to, from_radius: 0.6, to_radius: 0.6, color })
    from = to
  }
}

fn add_branch(
  edit wood: List<Twig>,
  edit leaves: List<Twig>,
  from: Vec2,
  angle: F32,
  radius: F32,
  edit rng: Rng,
) {
  to = from + direction(angle) * vec2(1.25, 0.85) * (3.5 + radius * 4.5)
  wood.push(Twig { from, to, from_radius: radius, to_radius: radius * 0.7, color: bark })
  if radius < 0.9 { add_foliage(edit leaves, to, edit rng) }
  if radius < 0.45 { return }
  for side in [F32(-1), 1] {
    add_branch(
      edit wood,
      edit leaves,
      to,
      angle + side * between(edit rng, 0.3, 0.75),
      radius * 0.68,
      edit rng,
    )
  }
}

// The leaves on top of a clump catch the light.
fn add_foliage(edit leaves: List<Twig>, center: Vec2, edit rng: Rng) {
  for _ in 0..30 {
    offset = within(edit rng, 5) * vec2(1.15, 0.65)
    brightness = saturate(0.4 - offset.y * 0.12 + between(edit rng, -0.25, 0.25))
    outward = (offset + within(edit rng, 2.5)).normalize() else vec2(1, 0)
    color = srgb(0x173f33).mix(srgb(0x7fae4a), brightness.powi(2))
    from = center + offset
    leaves.push(Twig {
      from,
      to: from + outward * 2.8,
      from_radius: 0.7,
      to_radius: 0.7,
      color,
      sway: 0.35,
      is_leaf: true,
    })
  }
}
