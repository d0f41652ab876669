// The running world, its pace and the view of it. frames.stet steps it, and the views read it.
import shading { Vec2 }
import ../life/world { World }
import ../rules/clock { second }
import ./camera { Camera }

// Fingers that land within this time of each other are a pinch from the start.
const pinch_gap = 200ms

// `lift` is what holding the tool down does to the mud.
pub table Tool | lift: F32 {
  startle      | 0
  pile         | 1
  dig          | -1
}

// `steps` is how many ticks the world takes in one of the viewer's.
pub table Pace | steps: Int {
  paused       | 0
  natural      | 1
  hurried      | 4
}

pub var tool = Tool.startle
pub var pace = Pace.natural
pub var world = World.new()
pub var camera = Camera.new()

// The father whose card is open.
pub var watched: Size? = none

// The spot in the window where the pointer holds a tool down.
var hand: Vec2? = none

// While the hand may yet be half of a pinch, its work is put off. This has an x for each tick.
var put_off: List<F32>? = none

// The work that a key has given a mud tool. It runs out by itself, since there's nothing to let go.
data Stroke { x: F32, lift: F32, ticks_left: Size }
var stroke = Stroke { x: 0, lift: 0, ticks_left: 0 }

pub fn resize_camera(aspect: F32) { @camera.resize(aspect) }

pub fn drag_camera(from: Vec2, to: Vec2, scale: F32) { @camera.drag(from, to, scale) }

pub fn choose(chosen: Tool) { @tool = chosen }

pub fn toggle_pace(wanted: Pace) {
  @pace = if @pace == wanted { :natural } else { wanted }
}

pub fn step() { @world.step() }

pub fn delay_ebb() { @world.delay_ebb() }

pub fn hold_tool(spot: Vec2) {
  @hand = spot
  wake()
}

// Mud can't be put back, so a finger waits for another. The briefest tap has a tick's work to do.
pub action touch_with_tool(spot: Vec2) {
  restart if running

  @hand = spot
  @put_off = [@camera.place_at(spot).x]
  await sleep(pinch_gap)
  catch_up()
}

pub fn move_tool(spot: Vec2) {
  if @hand is none { return }
  @hand = spot
  if @put_off is none { wake() }
}

pub fn lift_tool() {
  catch_up()
  @hand = none
}

// Any work that has been put off is never done.
pub fn cancel_tool() { (@hand, @put_off) = (none, none) }

fn catch_up() {
  places = @put_off.take() else return
  for x in places { @world.shape(x, @tool.lift) }
  wake()
}

pub fn watch(father: Size?) {
  @watched = father
  if father is some(index) {
    @camera.bring_into_view(@world.fathers[index].burrow.bend_center().x)
  }
}

// This stands in for the pointer, for someone who has only keys.
pub fn use_tool_at_door() {
  door = @world.fathers[@watched else return].burrow.door(@world.flats)
  if @tool == :startle { return tap(@camera.spot_of(door)) }
  @stroke = Stroke { x: door.x, lift: @tool.lift, ticks_left: second / 2 }
  wake()
}

// Unlike the tools, this leaves a paused world paused.
pub fn toss_worm() { @world.toss_worm(@watched else return) }

// A tap on a burrow opens its father's card, and any other startles.
pub fn tap(spot: Vec2) {
  place = @camera.place_at(spot)
  if @world.owner_of(place) is some(father) { return watch(father) }
  @world.startle(place)
  wake()
}

// A paused world couldn't answer a touch.
fn wake() {
  if @pace == :paused { @pace = :natural }
}

fn work_by_hand() {
  x = @camera.place_at(@hand else return).x
  if edit @put_off is some(places) {
    places.push(x)
  } else if @pace != :paused {
    @world.shape(x, @tool.lift)
  }
}

fn work_by_key() {
  if @pace != :paused and @stroke.ticks_left > 0 {
    @world.shape(@stroke.x, @stroke.lift)
    @stroke.ticks_left -= 1
  }
}

pub fn work_tools() {
  work_by_hand()
  work_by_key()
}
