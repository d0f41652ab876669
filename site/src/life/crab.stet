// A fiddler crab. It picks at a doorway for what has settled there, and that breaks the burrow's
// seal, so oxygen leaks until the father drives it off or the sea covers the door.
import random { Rng }
import shading { abs, saturate, sign }
import ../rules/clock { second, tick }
import ./chance { between }
import ./conduct
import ./father { Father }
import ./flats { Flats }

// The air that escapes in each tick of digging. That's a mouthful in four seconds.
const leak_rate = 500

// It digs this far to the right of a door.
const rim: F32 = 8

// The number in a case is a father's place in the colony.
pub type Mood = buried | strolling | prowling(Size) | digging(Size) | squabbling(Size) | fleeing

// `patience` is the ticks for which it will keep to its mood. `risen` is 0 when it's under the mud
// and 1 when it's out, and `stride` is the angle that its legs have reached in their cycle.
pub type Crab {
  pub readonly x: F32,
  pub readonly mood: Mood = :strolling,
  pub readonly risen: F32 = 1,
  pub readonly stride: F32 = 0,
  goal: F32,
  patience: Size,
}

pub fn Crab.new(x: F32, patience: Size) -> Crab { Crab { x, goal: x, patience } }

// The door that it's at.
pub fn Crab.victim(self) -> Size? {
  claim every host: Size {
    (result == host) == (@mood == :digging(host) or @mood == :squabbling(host))
  }

  match @mood {
    :digging(host) | :squabbling(host) => host
    else => none
  }
}

pub fn Crab.burrow_down(edit self) { (@mood, @patience) = (:buried, 8 * second) }

pub fn Crab.step(
  edit self,
  edit fathers: List<Father>,
  ground: Flats,
  sea_level: F32,
  edit rng: Rng,
) {
  // It only harms the father at whose door it was digging, only by a leak, and not if he's shut in.
  claim fathers.size == old fathers.size
  claim every host, was in old fathers {
    if old @mood == :digging(host) and not was.is_shut_in() {
      conduct.has_at_most_leaked(was, fathers[host])
    } else {
      identical(fathers[host], was)
    }
  }

  @patience = max(@patience - 1, 0)
  if sea_level > ground.height_at(@x) { (@mood, @patience) = (:buried, max(@patience, second)) }
  @risen = saturate(@risen + (if @mood == :buried { -2.5 } else { 1.2 }) * tick)
  match copy @mood {
    :buried => if @patience == 0 { @stroll(edit rng) }
    :strolling => @amble(fathers, edit rng)
    :prowling(host) => if @scuttle(9) { (@mood, @patience) = (:digging(host), 7 * second) }
    :digging(host) => @dig(edit fathers[host], host, edit rng)
    :squabbling(host) => @squabble(fathers[host], host, edit rng)
    :fleeing => if @scuttle(24) { @stroll(edit rng) }
  }
}

// Returns true once it has reached its goal.
fn Crab.scuttle(edit self, speed: F32) -> Bool {
  if @x == @goal { return true }
  @stride += speed * 1.6 * tick
  @x = if abs(@goal - @x) < speed * tick { @goal } else { @x + sign(@goal - @x) * speed * tick }
  false
}

fn Crab.head_for(edit self, x: F32) { @goal = x.clamp(16, flats.width - 20) }

fn Crab.stroll(edit self, edit rng: Rng) {
  (@mood, @patience) = (:strolling, 3 * second + rng.below(12 * second))
  @goal = @x
}

fn Crab.amble(edit self, fathers: [Father], edit rng: Rng) {
  if @scuttle(5) and rng.chance(0.01) { @head_for(@x + between(edit rng, -12, 12)) }
  if @patience > 0 { return }

  // It tries a door that's near, and likes one better if the owner is down below.
  host = List.filled_by(fathers.size, k => k).min_by(k => {
    abs(fathers[k].burrow.x + rim - @x) + (if fathers[k].body.is_on_surface() { 35 } else { 0 })
  }) else return

  @mood = :prowling(host)
  @head_for(fathers[host].burrow.x + rim)
}

fn Crab.dig(edit self, edit father: Father, host: Size, edit rng: Rng) {
  if father.is_confronting(@x) {
    (@mood, @patience) = (:squabbling(host), second + rng.below(2 * second))
  } else if @patience == 0 or father.is_shut_in() {
    @flee(edit rng)
  } else {
    @stride += 14 * tick
    father.suffer_leak(leak_rate)
  }
}

fn Crab.squabble(edit self, father: Father, host: Size, edit rng: Rng) {
  if @patience == 0 {
    @flee(edit rng, away: sign(@x - father.body.x))
  } else if not father.is_confronting(@x) {
    (@mood, @patience) = (:digging(host), 4 * second)
  }
}

fn Crab.flee(edit self, edit rng: Rng, away: F32 = -1) {
  @mood = :fleeing
  @head_for(@x + (if rng.chance(0.6) { away } else { -away }) * between(edit rng, 18, 40))
}
