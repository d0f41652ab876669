// The canvas, and what the pointer does on it and on the names that lie over it.
import browser
import shading { Vec2, vec2 }
import extra/gestures { Motion }
import ./frames
import ./session
import ./tools

var pointers = gestures.Pointers.new()

fn spot_of(x: F64, y: F64, event: PointerEvent) -> Vec2 {
  vec2(F32(x / max(event.width, 1.0)), F32(y / max(event.height, 1.0)))
}

fn move_camera(motion: Motion, event: PointerEvent) {
  from = spot_of(motion.x - motion.dx, motion.y - motion.dy, event)
  session.drag_camera(from, spot_of(motion.x, motion.y, event), F32(motion.scale))
}

// One finger works a mud tool, and a second turns that into a pinch.
fn is_shaping() -> Bool { tools.chosen != :startle and @pointers.count() == 1 }

// Only the main button counts. The browser's menu may swallow another's release.
fn press(event: PointerEvent) {
  if event.button != 0 { return }
  @pointers.press(event)
  spot = spot_of(event.x, event.y, event)
  if not is_shaping() {
    tools.cancel()
  } else if event.touch {
    tools.touch(spot)
  } else {
    tools.hold(spot)
  }
}

fn move(event: PointerEvent) {
  motion = @pointers.move(event) else return
  if is_shaping() {
    tools.move_to(spot_of(event.x, event.y, event))
  } else {
    move_camera(motion, event)
  }
}

fn lift(event: PointerEvent) {
  tools.let_go()
  if @pointers.lift(event) and tools.chosen == :startle {
    tools.tap(spot_of(event.x, event.y, event))
  }
}

fn cancel(event: PointerEvent) {
  tools.cancel()
  @pointers.cancel(event)
}

// A finger on a name counts toward a pinch, and does nothing else here. It's measured from the
// window's corner, as the others are.
pub fn press_name(event: PointerEvent) {
  if not event.touch { return }
  tools.cancel()
  @pointers.press(PointerEvent { ..event, x: event.client_x, y: event.client_y })
}

pub fn move_on_name(event: PointerEvent) {
  motion = @pointers.move(event) else return
  if motion.pointer_count > 1 { move_camera(motion, event) }
}

// A finger that leaves a name is just forgotten, whether it lifts or is interrupted. The name's own
// click opens the card, and `lift` would take it for a tap on the flats as well.
pub fn leave_name(event: PointerEvent) { cancel(event) }

pub fn turn_wheel(event: PointerEvent) {
  move_camera(gestures.wheel(event, always_zooms: true), event)
}

// A pinch on a trackpad comes as the wheel with Ctrl held, and the browser would enlarge the page.
pub fn keep_page_size(wheel: PointerEvent) {
  if wheel.ctrl { wheel.prevent_default() }
}

// The arrows pan, and + and - zoom. gestures.key would leave them to whatever has the focus, but no
// control here has a use for them.
pub fn steer(key: KeyEvent) {
  motion = gestures.key(KeyEvent { ..key, target_is_self: true }, 1.0, 1.0) else return
  to = vec2(F32(motion.x), F32(motion.y))
  session.drag_camera(to - vec2(F32(motion.dx), F32(motion.dy)), to, F32(motion.scale))
}

pub view Stage() {
  <canvas
    class={tools.chosen.name}
    role="img"
    aria-label="A cutaway of a tidal flat, where mudskipper fathers carry air down to their buried eggs."
    on.mount={frames.show_on(element)}
    on.pointerdown={press(event)}
    on.pointermove={move(event)}
    on.pointerup={lift(event)}
    on.pointercancel={cancel(event)}
    on.wheel.prevent={turn_wheel(event)}
  ></canvas>
}
