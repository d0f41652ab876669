// A chamber and the brood that lives on its air.
import ./brood { Age, Brood, EggCount, most_eggs, ripe_age }
import ./chamber { Chamber, least_pocket }
import ./clock { second }

// A brood that has no oxygen loses an egg this often.
const gasps_per_egg = second / 2

// The air that leaves in a tick, by soaking into the mud and by being let out.
const seepage = 60
const flood_rate = 3000

// `is_flooding` is true from when the father first lets air out until the eggs have hatched.
pub type Nest {
  pub readonly chamber: Chamber,
  pub readonly brood: Brood = Brood {},
  pub readonly laid: Size = 0,
  pub readonly hatched: Size = 0,
  pub readonly lost: Size = 0,
  pub readonly is_flooding: Bool = false,
  gasps: Size = 0,
}
  // Eggs that aren't ready to hatch are never under water.
  claim if @brood.eggs > 0 and @brood.age < ripe_age {
    @chamber.oxygen + @chamber.stale >= least_pocket
  }
  claim if @is_flooding { @brood.is_ripe() }
  // A nursery with no eggs has no ripeness.
  claim if @brood.eggs == 0 { @brood.age == 0 }
  // Every egg is accounted for.
  claim @laid == @brood.eggs + @hatched + @lost
  // Eggs gasp only for as long as there's no oxygen at all.
  claim @gasps == 0 or @chamber.oxygen == 0

pub fn Nest.new() -> Nest { Nest { chamber: Chamber.new() } }

pub fn Nest.deliver_mouthful(edit self) {
  claim @chamber.oxygen == old @chamber.oxygen + chamber.mouthful
  claim @chamber.used == old @chamber.used and @chamber.released == old @chamber.released
  claim identical(self, Nest { ..old self, chamber: @chamber, gasps: 0 })

  @chamber.deliver_mouthful()
  @gasps = 0
}

// Returns false if there's a brood already, or too little air to lay in.
pub fn Nest.lay(edit self, eggs: EggCount, age: Age = 0) -> ignorable Bool {
  proved require eggs > 0 or age == 0
  claim result == (old @brood.eggs == 0 and old @chamber.air() >= least_pocket)
  claim if result { @brood == Brood { eggs, age } } else { identical(self, old self) }
  claim identical(@chamber, old @chamber)

  if @brood.eggs > 0 or @chamber.air() < least_pocket { return false }
  @brood = Brood { eggs, age }
  @laid += eggs
  true
}

pub fn Nest.is_suffocating(self) -> Bool { @chamber.oxygen < @brood.breath_after(0) }

// The ticks until the eggs run short, if no air is brought or let out. No father knows it.
pub fn Nest.air_lasts(self) -> Size? { @brood.lasts_on(@chamber.oxygen) }

// The eggs are out of oxygen, and aren't about to hatch. Every flood lets out the last of the
// oxygen with the last of the air, so its final tick is no cause for alarm.
pub fn Nest.is_in_danger(self) -> Bool {
  claim if not @is_flooding { result == (@chamber.oxygen < @brood.breath_after(0)) }

  // There's no false alarm.
  claim if @will_last(1) { not result }

  @is_suffocating() and not (@is_flooding and @chamber.air() <= flood_rate)
}

// Whether the eggs can go this long with no more air. Either there's oxygen enough, or a flood has
// let out the stale air, so that they'll hatch as the oxygen ends.
pub spec fn Nest.will_last(self, ticks: Size) -> Bool {
  @chamber.oxygen >= @brood.breath_after(ticks) * ticks
    or (@is_flooding and @chamber.stale <= 4 * most_eggs)
}

// One tick passes, in which any flood goes on. It doesn't wait for the father, since a flood that
// stopped would leave the eggs to suffocate.
pub fn Nest.step(edit self) {
  claim every ticks: Size {
    if ticks > 0 and old @will_last(ticks) { @lost == old @lost and @will_last(ticks - 1) }
  }

  // A tick is one breath, so eggs that have no oxygen die at the pace that `breathe` claims.
  claim @gasps == 0 or @gasps == old @gasps + 1
  claim if not old @is_flooding { (@gasps > 0) == old @is_suffocating() }
  claim @lost == old @lost + (if @gasps > 0 and @gasps % (second / 2) == 0 { 1 } else { 0 })

  // Within one spell without oxygen, the danger never lifts and then comes back.
  claim if old @is_suffocating() and not old @is_in_danger() { @hatched > old @hatched }

  if @is_flooding { @flood() }
  @breathe()
}

// Eggs that have enough oxygen for one tick grow, and those that don't begin to die.
pub fn Nest.breathe(edit self) {
  claim @chamber.oxygen == max(old @chamber.oxygen - old @brood.breath_after(0), 0)
  claim @chamber.mouthfuls == old @chamber.mouthfuls and @chamber.released == old @chamber.released
  claim @hatched == old @hatched
  claim if not old @is_suffocating() { @brood.eggs == old @brood.eggs }
  claim if not old @is_suffocating() and @brood.eggs > 0 {
    @brood.age == min(old @brood.age + 1, ripe_age)
  }

  // The time that the air lasts is exact, since each full breath takes just one tick from it.
  claim if old @air_lasts() is some(ticks) and ticks > 0 { @air_lasts() == ticks - 1 }

  // Without oxygen, an egg dies at the end of each unbroken half second.
  claim @gasps
    == (if old @chamber.oxygen < old @brood.breath_after(0) { old @gasps + 1 } else { 0 })
  claim @lost == old @lost + (if @gasps > 0 and @gasps % (second / 2) == 0 { 1 } else { 0 })

  is_suffocating = @is_suffocating()
  @chamber.use_oxygen(@brood.breath_after(0))
  @chamber.release_stale(min(seepage, spare_air(@chamber)))
  if not is_suffocating {
    if @brood.eggs > 0 { @brood.age = min(@brood.age + 1, ripe_age) }
    @gasps = 0
    return
  }

  @gasps += 1
  if @gasps % gasps_per_egg == 0 {
    @brood.eggs -= 1
    @lost += 1
  }

  if @brood.eggs == 0 { (@brood, @is_flooding) = (Brood {}, false) }
}

// Air escapes through a broken seal, fresh and stale alike. The top of the dome always holds its
// air.
pub fn Nest.leak(edit self, amount: Size) {
  claim old @chamber.oxygen - amount <= @chamber.oxygen <= old @chamber.oxygen
  claim @chamber.mouthfuls == old @chamber.mouthfuls and @chamber.used == old @chamber.used
  claim identical(self, Nest { ..old self, chamber: @chamber })

  escaping = min(amount, spare_air(@chamber))
  oxygen_share = min(escaping * @chamber.oxygen / max(@chamber.air(), 1), escaping)
  @chamber.release_oxygen(oxygen_share)
  @chamber.release_stale(escaping - oxygen_share)
}

// The father lets the water in. Nothing happens unless the eggs are ripe.
pub fn Nest.begin_flood(edit self) {
  claim identical(self, Nest { ..old self, is_flooding: old @brood.is_ripe() })

  @is_flooding = @brood.is_ripe()
}

// Air leaves for one tick, the stale air first. When the last of it goes, the eggs hatch. Nothing
// happens unless they're ripe.
pub fn Nest.flood(edit self) {
  claim if not old @brood.is_ripe() { identical(self, old self) }
  claim if old @brood.is_ripe() { @chamber.air() == max(old @chamber.air() - flood_rate, 0) }
  claim if old @brood.is_ripe() and @chamber.air() == 0 {
    @hatched == old @hatched + old @brood.eggs
  } else {
    @hatched == old @hatched
  }

  claim @chamber.mouthfuls == old @chamber.mouthfuls and @chamber.used == old @chamber.used
  claim @lost == old @lost

  if not @brood.is_ripe() { return }
  @chamber.release_oxygen(max(flood_rate - @chamber.stale, 0))
  @chamber.release_stale(flood_rate)
  if @chamber.air() == 0 {
    @hatched += @brood.eggs
    (@brood, @is_flooding) = (Brood {}, false)
  }
}

// The air that a pocket could lose and still cover the eggs.
fn spare_air(pocket: Chamber) -> Size { max(pocket.air() - least_pocket, 0) }
