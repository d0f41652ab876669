// How a mudskipper moves, on the mud and in a burrow. Each method that moves it takes one tick.
import shading { abs, sign, sin }
import ../rules/clock { tick }
import ./burrow { Route }

const gravity: F32 = 150

// Each of these runs from 0 to 1, except `nod`, which is negative when the head is raised.
pub data Expression { fin: F32 = 0, gape: F32 = 0, cheeks: F32 = 0, nod: F32 = 0 }
pub Expression is vector

// `inside` is how far along a burrow's route it is, or 0 on the surface. `heading` is 1 for right
// or inward and -1 for left or outward, and `facing` swings round to follow it. `stride` is the
// angle that the fins have reached in their cycle, and `lift` is the height of a leap.
pub data Body {
  x: F32,
  nearness: F32 = 1,
  inside: F32 = 0,
  heading: F32 = 1,
  facing: F32 = 1,
  stride: F32 = 0,
  lift: F32 = 0,
  climb: F32 = 0,
  expression: Expression = Expression {},
}

pub fn Body.is_on_surface(self) -> Bool { @inside == 0 }

pub fn Body.face(edit self, x: F32) {
  @heading = if x < @x { -1 } else { 1 }
}

// A mudskipper swings itself along on its fins as if they were crutches, so it moves in lurches.
// This and the next two return true once it has arrived.
pub fn Body.walk_to(edit self, x: F32, speed: F32) -> ignorable Bool {
  if @x != x {
    @face(x)
    @stride += (7 + speed * 0.45) * tick
    pace = speed * tick * (if @lift > 0 { 1.3 } else { 1 + 0.85 * sin(@stride) })
    if abs(x - @x) > pace {
      @x += @heading * pace
      return false
    }
  }

  @x = x
  true
}

// Goes to a place along a burrow's route, by way of its porch.
pub fn Body.go_in(edit self, route: Route, distance: F32, speed: F32) -> ignorable Bool {
  is_leaping = @lift > 0 or @climb > 0
  if @is_on_surface() and (not @walk_to(route.burrow.porch(), speed * 0.5) or is_leaping) {
    return false
  }

  @swim_to(distance, speed)
}

pub fn Body.go_out(edit self, speed: F32) -> ignorable Bool { @swim_to(0, speed) }

fn Body.swim_to(edit self, distance: F32, speed: F32) -> Bool {
  gap = abs(distance - @inside)

  // A route's length changes as the mud settles, and that's no reason to turn round.
  if gap < 0.1 {
    @inside = distance
    return true
  }

  @heading = sign(distance - @inside)
  @stride += 22 * tick

  // It slows to turn round, and as it comes to a stop.
  pace = min(speed * max(@facing * @heading, 0.15), 9 + gap * 9) * tick
  @inside = if gap <= pace { distance } else { @inside + @heading * pace }
  @inside == distance
}

// Springs up, if it's standing on the mud.
pub fn Body.leap(edit self, height: F32) {
  if @is_on_surface() and @lift == 0 { @climb = (2 * gravity * height).sqrt() }
}

// Call this once in every tick. The body falls, turns, and eases into an expression.
pub fn Body.settle(edit self, wanted: Expression) {
  @lift = max(@lift + @climb * tick, 0)
  @climb = if @lift > 0 { @climb - gravity * tick } else { 0 }
  @facing += (@heading - @facing).clamp(-12 * tick, 12 * tick)
  @expression += (wanted - @expression) * (11 * tick)
}
