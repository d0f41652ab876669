// Everything that's alive or moving. It knows nothing of the page or the GPU.
import random { Rng }
import shading { Vec2, vec2 }
import ../rules/brood { Brood }
import ../rules/clock { second }
import ../rules/forecast
import ../rules/tide { Tide }
import ./colony
import ./conduct
import ./crab { Crab }
import ./crowd { Wanderer }
import ./father { Father }
import ./flats { Flats }
import ./pose { Pose }
import ./traces { Traces }

// A startle is felt this far away.
pub const startle_reach: F32 = 36

pub type World {
  pub readonly ticks: Size = 0,
  pub readonly tide: Tide,
  pub readonly flats: Flats,
  pub readonly fathers: List<Father>,
  pub readonly crowd: List<Wanderer>,
  pub readonly crabs: List<Crab>,
  pub readonly traces: Traces = Traces.new(),
  rng: Rng,
}
  // The page changes the world only by its methods, so these hold whatever the viewer does.
  claim every method {
    @fathers.size == old @fathers.size and @crowd.size == old @crowd.size
  }
  claim every method { @flats.mud.heights.sum() == old @flats.mud.heights.sum() }
  claim every method {
    every host, was in old @fathers { conduct.is_proper(was, @fathers[host]) }
  }
  claim every method {
    every host, was in old @fathers { conduct.rides_out_the_tide(was, @fathers[host]) }
  }
  claim every method {
    every host, was in old @fathers { conduct.air_lasts_as_foretold(was, @fathers[host]) }
  }
  // Air stays in, unless a crab was digging at his door and the door is open.
  claim every method {
    every host, was in old @fathers {
      conduct.keeps_air_in(was, @fathers[host])
        or (is_leaking(old @crabs, host) and not @fathers[host].is_shut_in())
    }
  }
  claim every method except [toss_worm] {
    every host, was in old @fathers { conduct.gets_no_worm_for_free(was, @fathers[host]) }
  }
  claim every method except [step, delay_ebb] { identical(@tide, old @tide) }
  // Only the passing of time changes a nest, a belly or a memory.
  claim every method except [step] {
    every host, was in old @fathers { conduct.is_untouched(was, @fathers[host]) }
  }

spec fn is_leaking(crabs: [Crab], host: Size) -> Bool {
  any crab in crabs { crab.mood == :digging(host) }
}

// It begins at low water, with the sea about to turn.
pub fn World.new(seed: Int = 1) -> World {
  var rng = random.new(seed)
  wanderers = crowd.gather(edit rng)
  World {
    tide: Tide.new(2 * second),
    flats: Flats.new(),
    fathers: colony.founders(),
    crowd: wanderers,
    crabs: [Crab.new(72, 7 * second), Crab.new(160, 2 * second), Crab.new(196, 14 * second)],
    rng,
  }
}

pub fn World.step(edit self) {
  // The sea keeps to the forecast, and no creature goes by it.
  claim forecast.is_a_tick_later(old @tide, @tide)
  claim never uses forecast.ticks_until
  claim never uses Tide.coming
  claim never uses Brood.lasts_on

  // A father counts himself shut in just when the sea that's drawn is over his door.
  claim every host, was in old @fathers {
    conduct.remembers_the_tide(was, @fathers[host], was.burrow.is_covered(@flats, @tide.level()))
  }

  // Each father chooses by the sea and the crabs that are really at his own door.
  claim every host, was in old @fathers {
    conduct.chooses_rightly(was, @fathers[host], old @crabs.any(crab => crab.victim() == host))
  }

  claim every host, was in old @fathers { conduct.flood_goes_on(was, @fathers[host]) }
  claim every host, was in old @fathers { conduct.eats_his_worm_whole(was, @fathers[host]) }
  claim every host, was in old @fathers {
    conduct.takes_nothing_from_the_sea(was, @fathers[host], @flats, @tide.level())
  }

  @ticks += 1
  @tide.step()
  sea_level = @tide.level()
  nests_before = @fathers.map(father => father.nest)
  @flats.step(sea_level, @ticks)
  for host, edit father in @fathers {
    father.step(
      edit @flats,
      sea_level,
      intruder: @crabs.first_where(crab => crab.victim() == host)?.x,
    )
  }

  for edit crab in @crabs { crab.step(edit @fathers, @flats, sea_level, edit @rng) }
  for edit wanderer in @crowd { wanderer.step(edit @fathers, @flats, sea_level, edit @rng) }
  @make_matches()
  for host, father in @fathers { @traces.record(nests_before[host], father, @flats) }
  @traces.step(@flats, sea_level)
}

// A female notices a leap now and then, so a father has to court for a while.
fn World.make_matches(edit self) {
  for host, father in @fathers {
    if father.duty == :court and father.body.lift > 10 and @rng.chance(0.03) {
      crowd.answer(edit @crowd, host, father.burrow.x)
    }
  }
}

// The father whose burrow is at this place, if it's well under the mud.
pub fn World.owner_of(self, at: Vec2) -> Size? {
  if at.y < 5 - @flats.height_at(at.x) { return none }
  @fathers.find_where(father => -4 < at.x - father.burrow.x < 25)
}

// ## What the viewer can do

pub fn World.delay_ebb(edit self) { @tide.delay_ebb() }

// Nothing happens if a worm lies at his door already, or the sea is over it.
pub fn World.toss_worm(edit self, host: Size) {
  // It changes nothing in the world but whether this one father has a worm.
  claim identical(self, World { ..old self, fathers: @fathers })
  claim every k, was in old @fathers {
    @fathers[k].is_same_but_for_worm(was)
      and @fathers[k].has_worm() == (was.has_worm() or (k == host and not was.is_shut_in()))
  }

  @fathers[host].receive_worm()
}

// One tick of piling mud up, if `lift` is 1, or of digging, if it's -1.
pub fn World.shape(edit self, x: F32, lift: F32) {
  @flats.shape(x, lift)
  if @ticks % 3 == 0 { @traces.scatter(:clod, vec2(x, -@flats.height_at(x)), 1) }
}

// Sends the crowd skipping, the fathers down their burrows and the crabs under the mud.
pub fn World.startle(edit self, at: Vec2) {
  claim every host, was in old @fathers {
    if not is_within_reach(was.body.x, at, @flats) {
      identical(@fathers[host], was)
    } else if was.body.is_on_surface() {
      @fathers[host].gulp == 0 and @fathers[host].fright > 0
    }
  }

  claim every crab in @crabs {
    if is_within_reach(crab.x, at, @flats) { crab.mood == :buried }
  }

  @traces.scatter(:shock, at, 1)
  for edit father in @fathers {
    if is_within_reach(father.body.x, at, @flats) { father.startle() }
  }

  for edit crab in @crabs {
    if is_within_reach(crab.x, at, @flats) { crab.burrow_down() }
  }

  for edit wanderer in @crowd {
    place = Pose.on_flats(wanderer.body, @flats, @tide.level()).at
    if (place - at).length() > startle_reach { continue }
    wanderer.startle(at.x, edit @rng)
    @traces.scatter(:splash, place, 5)
  }
}

// Whether a startle is felt at this place along the cutaway.
fn is_within_reach(x: F32, startle: Vec2, ground: Flats) -> Bool {
  (vec2(x, -ground.height_at(x)) - startle).length() < startle_reach
}
