// A clutch of eggs, which needs more oxygen the nearer it is to hatching.
import ./clock { second }

pub const most_eggs = 60
pub const ripe_age = 170 * second

pub type EggCount = Int where 0 <= it <= most_eggs

// The ticks for which the eggs have had all the oxygen that they wanted.
pub type Age = Int where 0 <= it <= ripe_age

pub data Brood { eggs: EggCount = 0, age: Age = 0 }

// `breath` is the oxygen that one egg uses in a tick.
pub table Stage | breath: Int | label: Str {
  fresh         | 2           | "newly laid"
  eyed          | 3           | "growing eyes"
  lively        | 4           | "wriggling"
}

const eyed_age = ripe_age / 3
const lively_age = ripe_age * 2 / 3

pub fn stage_at(age: Int) -> Stage {
  if age < eyed_age { :fresh } else if age < lively_age { :eyed } else { :lively }
}

pub fn Brood.is_ripe(self) -> Bool {
  claim result == (@eggs > 0 and @age >= 170 * second)

  @eggs > 0 and @age == ripe_age
}

// The oxygen that the whole brood will want in a tick, once it's this much older.
pub fn Brood.breath_after(self, ticks: Size) -> Size {
  // A new egg uses two units, and by the time that it's ripe it uses twice that.
  claim 2 * @eggs <= result <= 4 * @eggs
  claim if @age + ticks == 0 { result == 2 * @eggs }
  claim if @age + ticks >= 170 * second { result == 4 * @eggs }

  @eggs * stage_at(@age + ticks).breath
}

// The ticks for which this much oxygen gives the eggs all that they want, as they grow. It's none
// if there are no eggs.
pub fn Brood.lasts_on(self, oxygen: Size) -> Size? {
  claim (result is none) == (@eggs == 0)
  claim (result == 0) == (oxygen < @breath_after(0))

  if @eggs == 0 { none } else { breaths_in(oxygen / @eggs, @age) }
}

// The full breaths that one egg gets from its share, in this stage and then in each later one.
fn breaths_in(share: Size, age: Age) -> Size {
  fresh = min(share / Stage.fresh.breath, max(eyed_age - age, 0))
  after_fresh = share - fresh * Stage.fresh.breath
  eyed = min(after_fresh / Stage.eyed.breath, max(lively_age - max(age, eyed_age), 0))
  after_eyed = after_fresh - eyed * Stage.eyed.breath
  fresh + eyed + after_eyed / Stage.lively.breath
}
