// Puts what's happening to a father into words.
import ../life/father { Father }
import ../rules/brood { Brood, stage_at }
import ../rules/chamber { in_mouthfuls }
import ../rules/clock { second }
import ../rules/duty { welcome }
import ../rules/nest { Nest }

pub fn mouthfuls(oxygen: Int) -> Text { in_mouthfuls(oxygen).to_fixed(1) }

pub fn seconds(ticks: Size) -> Text { "{ticks / second} s" }

pub fn describe(clutch: Brood) -> Text {
  if clutch.eggs == 0 { return "No eggs" }
  state = if clutch.is_ripe() { "ready to hatch" } else { stage_at(clutch.age).label }
  "{clutch.eggs.with_noun("egg", "eggs")}, {state}"
}

// The oxygen that he has, and what he's working toward.
pub fn store(father: Father) -> Text {
  (oxygen, wanted) = (father.nest.chamber.oxygen, welcome(father.memory))
  goal = if father.nest.brood.eggs > 0 {
    "and he expects to need {mouthfuls(father.need())}"
  } else if oxygen < wanted {
    "and he wants {mouthfuls(wanted)} before he courts"
  } else {
    "enough to court"
  }

  "{mouthfuls(oxygen)} mouthfuls, {goal}"
}

pub fn activity(father: Father) -> Str {
  if father.nest.is_in_danger() and father.duty == :shelter {
    "Out of oxygen"
  } else {
    father.duty.label
  }
}

pub data News { text: Text, is_good: Bool }

// What's worth announcing, of all that has happened since his nest was as it was `before`.
pub fn news(before: Nest, father: Father) -> News? {
  if father.nest.is_in_danger() and not before.is_in_danger() {
    return News { text: "{father.name}'s eggs have run out of oxygen.", is_good: false }
  }

  fry = father.nest.hatched - before.hatched
  if fry > 0 {
    return News {
      text: "{father.name}'s {fry.with_noun("egg has", "eggs have")} hatched.",
      is_good: true,
    }
  }

  none
}
