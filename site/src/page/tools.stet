// The viewer's tools. A paused world couldn't answer one, so a pause ends when a tool gets to work:
// at a startle, and whenever a stroke becomes `held` or `timed`. A pause that begins after that
// holds the stroke up, until the pause is over or the pointer moves.
import shading { Vec2 }
import ../rules/clock { second }
import ./session

// Fingers that land within this time of each other are a pinch from the start.
const pinch_gap = 200ms

// `lift` is what holding the tool down does to the mud.
pub table Tool | lift: F32 {
  startle      | 0
  pile         | 1
  dig          | -1
}

// One use of a mud tool, which has a little work to do in each tick.
type Stroke =
  | idle
  // A finger may yet be half of a pinch, so its work is put off. There's an x for each tick.
  | waiting(spot: Vec2, put_off: List<F32>)
  // The pointer holds the chosen tool down at this spot in the window.
  | held(spot: Vec2)
  // A key has nothing to let go, so its work runs out by itself. It keeps its tool and its place.
  | timed(x: F32, lift: F32, ticks_left: Size)

pub var chosen = Tool.startle

// These two can be at work together. The pointer's goes from idle to held and back, by way of
// waiting if it's a finger. The key's is idle or timed.
var by_pointer = Stroke.idle
var by_key = Stroke.idle

pub fn choose(tool: Tool) { @chosen = tool }

// A tap on a burrow opens its father's card, and any other startles.
pub fn tap(spot: Vec2) {
  place = session.camera.place_at(spot)
  if session.world.owner_of(place) is some(father) { return session.watch(father) }
  session.startle(place)
  session.end_pause()
}

// This stands in for the pointer, for someone who has only keys.
pub fn use_at_door() {
  door = session.world.fathers[session.watched else return].burrow.door(session.world.flats)
  if @chosen == :startle { return tap(session.camera.spot_of(door)) }
  @by_key = :timed(door.x, @chosen.lift, second / 2)
  session.end_pause()
}

// ## The pointer's stroke

pub fn hold(spot: Vec2) {
  @by_pointer = :held(spot)
  session.end_pause()
}

// Mud can't be put back, so a finger waits for another. The briefest tap has a tick's work to do.
pub action touch(spot: Vec2) {
  restart if running

  @by_pointer = :waiting(spot, [session.camera.place_at(spot).x])
  await sleep(pinch_gap)
  stop_waiting()
}

pub fn move_to(spot: Vec2) {
  match @by_pointer {
    :waiting(_, put_off) => @by_pointer = :waiting(spot, put_off)
    :held(_) => hold(spot)
    else => {}
  }
}

pub fn let_go() {
  stop_waiting()
  @by_pointer = :idle
}

// Any work that has been put off is never done.
pub fn cancel() { @by_pointer = :idle }

fn stop_waiting() {
  :waiting(spot, put_off) = @by_pointer else return
  for x in put_off { session.shape(x, @chosen.lift) }
  hold(spot)
}

// ## A tick's work

pub fn take_tick() {
  @by_pointer = work(@by_pointer)
  @by_key = work(@by_key)
}

// Returns the stroke as it is a tick later.
fn work(stroke: Stroke) -> Stroke {
  is_running = session.pace != :paused
  match stroke {
    :waiting(spot, put_off) => :waiting(spot, put_off + [session.camera.place_at(spot).x])
    :held(spot) if is_running => {
      session.shape(session.camera.place_at(spot).x, @chosen.lift)
      stroke
    }
    :timed(x, lift, ticks_left) if is_running => {
      session.shape(x, lift)
      if ticks_left > 1 { :timed(x, lift, ticks_left - 1) } else { :idle }
    }
    else => stroke
  }
}
