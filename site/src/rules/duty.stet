// How a father judges his brood's need, and chooses what to do next.
import ./brood { Brood, EggCount, most_eggs }
import ./chamber { mouthful }
import ./memory { Memory }
import ./nest { Nest }

// The oxygen that would see the brood through the tide that he expects. Eggs breathe harder as they
// grow, so he goes by how they'll be at the end of it.
pub fn expected_need(brood: Brood, memory: Memory) -> Size {
  spec tide = memory.expected_tide()
  spec egg_ticks = brood.eggs * tide
  claim 2 * egg_ticks <= result <= 4 * egg_ticks

  // It's the hardest that they'll breathe in that tide, kept up for the whole of it.
  claim every tick in 0..=tide { brood.breath_after(tick) * tide <= result }
  claim any tick in 0..=tide { brood.breath_after(tick) * tide == result }

  brood.breath_after(memory.expected_tide()) * memory.expected_tide()
}

// He won't court until he has this much oxygen to offer.
pub fn oxygen_to_court(memory: Memory) -> Size {
  claim result == max(expected_need(Brood { eggs: 60 }, memory), 2 * mouthful)

  // It's enough for whichever female answers him.
  claim every eggs: EggCount { result >= expected_need(Brood { eggs }, memory) }

  max(expected_need(Brood { eggs: most_eggs }, memory), 2 * mouthful)
}

pub table Duty | label: Str {
  flood        | "Flooding the nursery"
  shelter      | "Waiting out the tide"
  hide         | "Hiding"
  defend       | "Defending the doorway"
  carry_air    | "Carrying air"
  eat_worm     | "Eating a worm"
  feed         | "Feeding"
  court        | "Leaping for a mate"
  rest         | "Keeping watch"
}

// All that he goes by, apart from his nest and his memory.
pub data Senses {
  is_door_covered: Bool,
  is_frightened: Bool,
  sees_intruder: Bool,
  has_worm: Bool,
  is_hungry: Bool,
}

pub fn choose(nest: Nest, memory: Memory, senses: Senses) -> Duty {
  spec is_short = expected_need(nest.brood, memory) > nest.chamber.oxygen
  spec is_free = not (senses.is_door_covered or senses.is_frightened or senses.sees_intruder)

  // Air comes ahead of food whenever his expected need exceeds his store.
  claim if is_short { result is not :feed | :eat_worm }
  claim if is_short and is_free { result == :carry_air }

  // It isn't that he never eats. He goes for a worm however full he is, and grazes if there's none.
  claim (result == :eat_worm) == (not is_short and is_free and senses.has_worm)
  claim if not is_short and is_free and senses.is_hungry and not senses.has_worm { result == :feed }

  // He floods only ripe eggs, and only when there's a sea for them to swim to.
  claim (result == :flood) == (nest.brood.is_ripe() and senses.is_door_covered)

  // The sea, a fright and a crab come ahead of air, in that order.
  claim (result is :flood | :shelter) == senses.is_door_covered
  claim (result == :hide) == (senses.is_frightened and not senses.is_door_covered)
  claim (result == :defend)
    == (senses.sees_intruder and not senses.is_frightened and not senses.is_door_covered)

  // He courts only when he's fed, has no eggs, and has enough to offer. Until then he carries air.
  spec wants_a_mate = is_free and not (senses.is_hungry or senses.has_worm) and nest.brood.eggs == 0
  claim (result == :court) == (wants_a_mate and nest.chamber.oxygen >= oxygen_to_court(memory))
  claim if wants_a_mate and result != :court { result == :carry_air }

  if senses.is_door_covered {
    return if nest.brood.is_ripe() { :flood } else { :shelter }
  }

  if senses.is_frightened { return :hide }
  if senses.sees_intruder { return :defend }
  if expected_need(nest.brood, memory) > nest.chamber.oxygen { return :carry_air }
  if senses.has_worm { return :eat_worm }
  if senses.is_hungry { return :feed }
  if nest.brood.eggs > 0 { return :rest }
  if nest.chamber.oxygen < oxygen_to_court(memory) { :carry_air } else { :court }
}
