// The canvas, and what the pointer does on it.
import browser
import shading { Vec2, vec2 }
import extra/gestures { Motion }
import ./session

var pointers = gestures.Pointers.new()

fn spot_of(x: F64, y: F64, event: PointerEvent) -> Vec2 {
  vec2(F32(x / max(event.width, 1.0)), F32(y / max(event.height, 1.0)))
}

fn move_camera(motion: Motion, event: PointerEvent) {
  from = spot_of(motion.x - motion.dx, motion.y - motion.dy, event)
  session.drag_camera(from, spot_of(motion.x, motion.y, event), F32(motion.scale))
}

pub view Stage() {
  <canvas
    role="img"
    aria-label="A cutaway of a tidal flat, where mudskipper fathers carry air down to their buried eggs."
    on.mount={session.show_on(element)}
    on.pointerdown={@pointers.press(event)}
    on.pointermove={if @pointers.move(event) is some(motion) { move_camera(motion, event) }}
    on.pointerup={@pointers.lift(event)}
    on.pointercancel={@pointers.cancel(event)}
    on.wheel.prevent={move_camera(gestures.wheel(event, always_zooms: true), event)}
  ></canvas>
}
