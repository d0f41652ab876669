// The running world, its pace and the view of it. The views read them from here, and frames.stet
// and tools.stet change them through these functions.
import shading { Vec2 }
import ../life/world { World }
import ./camera { Camera }

// `steps` is how many ticks the world takes in one of the viewer's.
pub table Pace | steps: Int {
  paused       | 0
  natural      | 1
  hurried      | 4
}

pub var pace = Pace.natural
pub var world = World.new()
pub var camera = Camera.new()

// The father whose card is open.
pub var watched: Size? = none

// ## The pace

pub fn toggle_pace(wanted: Pace) {
  @pace = if @pace == wanted { :natural } else { wanted }
}

pub fn end_pause() {
  if @pace == :paused { @pace = :natural }
}

// ## The world

pub fn step() { @world.step() }

pub fn startle(place: Vec2) { @world.startle(place) }

pub fn shape(x: F32, lift: F32) { @world.shape(x, lift) }

pub fn delay_ebb() { @world.delay_ebb() }

// Unlike the tools, this leaves a paused world paused.
pub fn toss_worm() { @world.toss_worm(@watched else return) }

// ## The view

pub fn resize_camera(aspect: F32) { @camera.resize(aspect) }

pub fn drag_camera(from: Vec2, to: Vec2, scale: F32) { @camera.drag(from, to, scale) }

pub fn watch(father: Size?) {
  @watched = father
  if father is some(index) {
    @camera.bring_into_view(@world.fathers[index].burrow.bend_center().x)
  }
}
