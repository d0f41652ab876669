// The canvas, and what the pointer does on it.
import browser
import shading { Vec2, vec2 }
import extra/gestures { Motion }
import ./session

var pointers = gestures.Pointers.new()

fn spot_of(x: F64, y: F64, event: PointerEvent) -> Vec2 {
  vec2(F32(x / max(event.width, 1.0)), F32(y / max(event.height, 1.0)))
}

fn move_camera(motion: Motion, event: PointerEvent) {
  from = spot_of(motion.x - motion.dx, motion.y - motion.dy, event)
  session.drag_camera(from, spot_of(motion.x, motion.y, event), F32(motion.scale))
}

// One finger works a mud tool, and a second turns that into a pinch.
fn is_shaping() -> Bool { session.tool != :startle and @pointers.count() == 1 }

// Only the main button counts. The browser's menu may swallow another's release.
fn press(event: PointerEvent) {
  if event.button != 0 { return }
  @pointers.press(event)
  session.hold_tool(if is_shaping() { spot_of(event.x, event.y, event) } else { none })
}

fn move(event: PointerEvent) {
  motion = @pointers.move(event) else return
  if not is_shaping() {
    move_camera(motion, event)
  } else if session.hand is not none {
    session.hold_tool(spot_of(event.x, event.y, event))
  }
}

fn lift(event: PointerEvent) {
  session.hold_tool(none)
  if @pointers.lift(event) and session.tool == :startle {
    session.tap(spot_of(event.x, event.y, event))
  }
}

fn cancel(event: PointerEvent) {
  session.hold_tool(none)
  @pointers.cancel(event)
}

// A pinch on a trackpad comes as the wheel with Ctrl held, and the browser would enlarge the page.
pub fn keep_page_size(wheel: PointerEvent) {
  if wheel.ctrl { wheel.prevent_default() }
}

// The arrows pan, and + and - zoom. gestures.key would leave them to whatever has the focus, but no
// control here has a use for them.
pub fn steer(key: KeyEvent) {
  motion = gestures.key(KeyEvent { ..key, target_is_self: true }, 1.0, 1.0) else return
  to = vec2(F32(motion.x), F32(motion.y))
  session.drag_camera(to - vec2(F32(motion.dx), F32(motion.dy)), to, F32(motion.scale))
}

pub view Stage() {
  <canvas
    class={session.tool.name}
    role="img"
    aria-label="A cutaway of a tidal flat, where mudskipper fathers carry air down to their buried eggs."
    on.mount={session.show_on(element)}
    on.pointerdown={press(event)}
    on.pointermove={move(event)}
    on.pointerup={lift(event)}
    on.pointercancel={cancel(event)}
    on.wheel.prevent={move_camera(gestures.wheel(event, always_zooms: true), event)}
  ></canvas>
}
