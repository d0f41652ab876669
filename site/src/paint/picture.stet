// Draws the world, from far to near.
import browser
import gpu
import graphics { Frame, RenderPass }
import shading { Camera2d, Rgb, tanh }

import ../life/world { World }
import ./backdrop
import ./cast
import ./cutaway
import ./eggs
import ./fiddler { Fiddler }
import ./gauge
import ./light { Light }
import ./mangrove
import ./minnow
import ./motes
import ./mudskipper { Mudskipper }
import ./nursery { Nursery }
import ./passersby
import ./profile { Profile }
import ./sea
import ./twig { Twig }
import ./worm { Worm }

// What's kept on the GPU from one frame to the next.
pub type Scenery {
  far_trees: gpu.Buffer<Twig>,
  great_tree: gpu.Buffer<Twig>,
  roots: gpu.Buffer<Twig>,
}

pub fn Scenery.new() -> Scenery {
  Scenery {
    far_trees: gpu.Buffer.of(mangrove.far_trees()),
    great_tree: gpu.Buffer.of(mangrove.great_tree()),
    roots: gpu.Buffer.of(mangrove.buried_roots()),
  }
}

pub fn draw(canvas: HTMLCanvasElement, world: World, scenery: Scenery, camera: Camera2d) {
  var frame = Frame.new(canvas)
  light = Light.new(world.ticks, world.tide.level(), camera.size.y / F32(frame.height))
  profile = Profile.of(world.flats)
  high_mark = world.tide.coming_height()
  scene = frame.render_to_texture(frame.width, frame.height, shading.transparent, (edit pass) => {
    pass.camera = camera
    draw_backdrop(edit pass, profile, light)
    draw_twigs(edit pass, gpu.Buffer.of(passersby.egrets(light)), light)
    draw_twigs(edit pass, scenery.far_trees, light)
    draw_mudskippers(edit pass, cast.on_flats(world), light)
    draw_twigs(edit pass, scenery.great_tree, light)
    draw_cutaway(edit pass, scenery, profile, light)
    draw_burrows(edit pass, world, profile, light)
    draw_crabs(edit pass, world, light)
    draw_mudskippers(edit pass, cast.at_cutaway(world), light)
    draw_worms(edit pass, world, profile, light)
    draw_small_things(edit pass, world, light)
  })

  frame.render_to_screen(shading.black, (edit pass) => {
    pass.camera = camera
    pass.fill(pixel => {
      at = pixel.position_2d()
      bed = profile.at(at.x)
      behind = pixel.sample(scene, pixel.uv + sea.refraction(at, bed, light) / camera.size).rgb()
      sea.with_high_mark(sea.over(behind, at, bed, light), at, high_mark, light).map(soften)
    })
  })
}

fn draw_backdrop(edit pass: RenderPass, profile: Profile, light: Light) {
  pass.fill(pixel => {
    at = pixel.position_2d()
    front = profile.at(at.x)
    if at.y + front.height > 2 { shading.black } else { backdrop.color_at(at, front, light) }
  })
}

fn draw_twigs(edit pass: RenderPass, twigs: gpu.Buffer<Twig>, light: Light) {
  pass.draw_quads(
    twigs,
    :alpha,
    twig => twig.quad(light),
    (pixel, twig) => twig.color_at(pixel.position_2d(), light),
  )
}

fn draw_cutaway(edit pass: RenderPass, scenery: Scenery, profile: Profile, light: Light) {
  pass.fill_with_alpha(:alpha, pixel => {
    at = pixel.position_2d()
    cutaway.color_at(at, profile.at(at.x), light)
  })

  pass.draw_quads(
    scenery.roots,
    :alpha,
    root => root.quad(light),
    (pixel, root) => {
      at = pixel.position_2d()
      if at.y < 1 - profile.at(at.x).height { none } else { root.color_at(at, light) }
    },
  )
}

fn draw_burrows(edit pass: RenderPass, world: World, profile: Profile, light: Light) {
  pass.draw_quads(
    gpu.Buffer.of(world.fathers.map(father => Nursery.of(father, world.flats))),
    :premultiplied,
    item => item.quad(),
    (pixel, item) => item.color_at(pixel.position_2d(), profile.at(pixel.position_2d().x), light),
  )
  pass.draw_quads(
    gpu.Buffer.of(world.fathers.flat_map(father => eggs.of(father))),
    :premultiplied,
    egg => egg.quad(),
    (pixel, egg) => egg.color_at(pixel.position_2d(), light),
  )
  pass.draw_quads(
    gpu.Buffer.of(world.fathers.flat_map(father => gauge.of(father))),
    :premultiplied,
    bead => bead.quad(),
    (pixel, bead) => bead.color_at(pixel.position_2d(), light),
  )
}

fn draw_mudskippers(edit pass: RenderPass, all: List<Mudskipper>, light: Light) {
  items = gpu.Buffer.of(all)
  pass.draw_quads(
    items,
    :alpha,
    fish => fish.shadow_quad(),
    (pixel, fish) => fish.shadow_at(pixel.uv, light),
  )
  pass.draw_quads(
    items,
    :premultiplied,
    fish => fish.quad(),
    (pixel, fish) => fish.color_at(pixel.position_2d(), light),
  )
}

fn draw_crabs(edit pass: RenderPass, world: World, light: Light) {
  pass.draw_quads(
    gpu.Buffer.of(world.crabs.map(crab => Fiddler.of(crab, world.flats, light.time))),
    :premultiplied,
    crab => crab.quad(),
    (pixel, crab) => crab.color_at(pixel.position_2d(), light),
  )
}

fn draw_worms(edit pass: RenderPass, world: World, profile: Profile, light: Light) {
  pass.draw_quads(
    gpu.Buffer.of(world.fathers.filter_map(father => Worm.of(father, world.flats))),
    :premultiplied,
    worm => worm.quad(),
    (pixel, worm) => worm.color_at(pixel.position_2d(), profile.at(pixel.position_2d().x), light),
  )
}

fn draw_small_things(edit pass: RenderPass, world: World, light: Light) {
  pass.draw_quads(
    gpu.Buffer.of(motes.of(world.traces, light) + passersby.fireflies(light)),
    :alpha,
    mote => mote.quad(),
    (pixel, mote) => mote.color_at(pixel.position_2d(), light),
  )
  pass.draw_quads(
    gpu.Buffer.of(passersby.shoal(world.flats, light) + minnow.fry(world.traces, light)),
    :premultiplied,
    fish => fish.quad(),
    (pixel, fish) => fish.color_at(pixel.position_2d(), light),
  )
}

// Lets bright light fade gently to white.
fn soften(amount: F32) -> F32 {
  min(amount, 0.7) + 0.3 * tanh((amount - 0.7).clamp(0, 2) / 0.3)
}
