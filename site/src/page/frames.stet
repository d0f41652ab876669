// Finds the GPU, and in each frame brings the world up to the present and draws it.
import browser
import gpu
import graphics
import ../paint/picture
import ../rules/clock { second }
import ./news
import ./session
import ./tools

// A hidden tab gets no frames, and the world doesn't try to catch up by more than this.
const longest_frame_ms = 250.0

// It's none while the page is still finding out.
pub var has_gpu: Bool? = none
var screen: HTMLCanvasElement? = none

pub fn show_on(canvas: HTMLCanvasElement) { @screen = canvas }

// A browser may take its GPU away, as after a long sleep, and then have none for a while. The world
// keeps nothing there, so it goes on from where it was.
task find_gpu {
  loop {
    @has_gpu = await gpu.start()
    if @has_gpu == true {
      await gpu.lost()
      @has_gpu = none
    }

    await sleep(2s)
  }
}

task play {
  run while @has_gpu == true and @screen is some(canvas)

  scenery = picture.Scenery.new()
  var last_frame = await Window.next_frame(), ticks_due = 0.25
  loop {
    now = await Window.next_frame()
    ticks_due += min(now - last_frame, longest_frame_ms) / 1000.0 * F64(second)
    last_frame = now
    while ticks_due >= 1.0 {
      take_tick()
      ticks_due -= 1.0
    }

    graphics.resize_to_display(canvas, most_pixels: 2_600_000)
    session.resize_camera(F32(max(canvas.width, 1)) / F32(max(canvas.height, 1)))
    picture.draw(canvas, session.world, scenery, session.camera.view())
  }
}

// One of the viewer's ticks. The tools go by these, so hurrying doesn't make them work faster.
fn take_tick() {
  tools.take_tick()

  // The news is read after every step, so that hurrying skips none of it.
  for _ in 0..session.pace.steps {
    nests_before = session.world.fathers.map(father => father.nest)
    session.step()
    news.announce(nests_before, session.world.fathers)
  }
}
