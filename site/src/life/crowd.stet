// The mudskippers that have no burrow here: bachelors, and the females who come to lay. They roam
// the flats behind the cutaway, and float with their eyes out when the sea is in.
import random { Rng }
import shading { abs, sign }
import ../rules/brood { EggCount, most_eggs }
import ../rules/clock { second, tick }
import ./body { Body, Expression }
import ./chance { between, either_way }
import ./conduct
import ./father { Father }
import ./flats { Flats }
import ./shore

const crowd_size = 18
const laying_ticks = 2 * second

// A visit goes through its steps in this order, but skips `lay` if she finds too little oxygen.
// `host` is the father's place in the colony.
pub type Step = approach | descend | lay | leave
pub data Visit { host: Size, step: Step = :approach }

// It makes for `goal_x` and `goal_nearness`, and rests there for `wait` ticks.
pub type Wanderer {
  pub readonly body: Body,
  pub readonly is_female: Bool,
  pub readonly size: F32,
  pub readonly visit: Visit? = none,
  goal_x: F32,
  goal_nearness: F32,
  wait: Size,
  panic_ticks: Size = 0,
}

pub fn gather(edit rng: Rng) -> List<Wanderer> {
  List.filled_by(crowd_size, k => {
    x = (F32(k) + between(edit rng, 0, 1)) * flats.width / F32(crowd_size)
    nearness = between(edit rng, 0.42, 0.85)
    heading = either_way(edit rng)
    Wanderer {
      body: Body { x, nearness, heading, facing: heading },
      is_female: k % 3 != 0,
      size: between(edit rng, 0.72, 0.92),
      goal_x: x,
      goal_nearness: nearness,
      wait: rng.below(3 * second),
    }
  })
}

// A father who has been courting draws the nearest female who's free.
pub fn answer(edit crowd: List<Wanderer>, host: Size, door_x: F32) {
  if crowd.any(other => other.visit?.host == host) { return }
  free = List.filled_by(crowd.size, k => k).filter(k => crowd[k].is_free_to_lay())
  nearest = free.min_by(k => abs(crowd[k].body.x - door_x)) else return
  crowd[nearest].visit = Visit { host }
}

fn Wanderer.is_free_to_lay(self) -> Bool { @is_female and @visit is none and @panic_ticks == 0 }

// Larger females lay more.
fn Wanderer.clutch(self) -> EggCount { (@size * 100 - 32).to_int_clamped(1, most_eggs) }

pub fn Wanderer.is_afloat(self, ground: Flats, sea_level: F32) -> Bool {
  sea_level > shore.ground_height(ground.height_at(@body.x), @body.x, @body.nearness) + 0.5
}

// It skips away from a place, and forgets any visit that it hasn't begun.
pub fn Wanderer.startle(edit self, from_x: F32, edit rng: Rng) {
  if not @body.is_on_surface() { return }
  away: F32 = if @body.x < from_x { -1 } else { 1 }
  @goal_x = (@body.x + away * between(edit rng, 30, 60)).clamp(4, flats.width - 14)
  (@visit, @panic_ticks) = (none, 2 * second)
  @body.leap(between(edit rng, 7, 14))
}

pub fn Wanderer.step(
  edit self,
  edit fathers: List<Father>,
  ground: Flats,
  sea_level: F32,
  edit rng: Rng,
) {
  claim fathers.size == old fathers.size
  claim every host, was in old fathers { conduct.has_at_most_received_eggs(was, fathers[host]) }

  is_afloat = @is_afloat(ground, sea_level)
  if @visit is some(visit) {
    @visit = @call_on(edit fathers[visit.host], visit, ground, sea_level)
  } else {
    @roam(is_afloat, edit rng)
  }

  is_showing_off = not @is_female and not is_afloat and 0 < @wait < 2 * second
  is_grazing = @visit is none and not is_afloat and @wait > 2 * second and @wait % 50 < 30
  @body.settle(Expression {
    fin: if is_showing_off or @panic_ticks > 0 { 1 } else { 0.3 },
    nod: if is_grazing { 0.9 } else if is_afloat { -0.4 } else { 0 },
  })
}

fn Wanderer.roam(edit self, is_afloat: Bool, edit rng: Rng) {
  @panic_ticks = max(@panic_ticks - 1, 0)
  if @panic_ticks > 0 { @body.leap(3) }
  speed: F32 = if @panic_ticks > 0 { 32 } else if is_afloat { 6 } else { 10 }
  if not @travel(@goal_x, @goal_nearness, speed) { return }
  if @wait > 0 {
    @wait -= 1
    if @wait == second and not @is_female and not is_afloat { @body.leap(8) }
    return
  }

  // One that would stray off the flats turns back instead.
  step = between(edit rng, 8, 26) * either_way(edit rng)
  @goal_x = if 4 < @body.x + step < flats.width - 14 {
    @body.x + step
  } else {
    @body.x + abs(step) * sign(flats.width / 2 - @body.x)
  }

  @goal_nearness = (@body.nearness + between(edit rng, -0.1, 0.1)).clamp(0.42, 0.85)
  @wait = second + rng.below(6 * second)
}

// Heads straight for a place, and returns true once it's there.
fn Wanderer.travel(edit self, x: F32, nearness: F32, speed: F32) -> Bool {
  (across, inward) = (abs(x - @body.x), nearness - @body.nearness)
  pace = speed * tick * min(abs(inward) / max(across, 0.1), 0.012)
  @body.nearness = if abs(inward) <= max(pace, 0.002) {
    nearness
  } else {
    @body.nearness + pace * sign(inward)
  }

  @body.walk_to(x, speed * @body.nearness) and @body.nearness == nearness
}

// Returns what's left of the visit. She gives up if the sea gets to the door before she does.
fn Wanderer.call_on(
  edit self,
  edit father: Father,
  visit: Visit,
  ground: Flats,
  sea_level: F32,
) -> Visit? {
  route = father.burrow.route(ground)
  match visit.step {
    :approach if father.burrow.is_covered(ground, sea_level) => return none
    :approach if @travel(father.burrow.porch(), 1, 20) => return Visit { ..visit, step: :descend }
    :descend if @body.go_in(route, route.length() + 2, 36) => {
      if not father.receive_eggs(@clutch()) { return Visit { ..visit, step: :leave } }
      @wait = laying_ticks
      return Visit { ..visit, step: :lay }
    }
    :lay if @wait == 0 => return Visit { ..visit, step: :leave }
    :lay => @wait -= 1
    :leave if @body.go_out(36) => return none
    else => {}
  }

  visit
}
