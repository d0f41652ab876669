// Puts what's happening to a father into words.
import ../life/conduct
import ../life/father { Father }
import ../rules/brood { Brood, stage_at }
import ../rules/chamber { in_mouthfuls, mouthful }
import ../rules/clock { second }
import ../rules/forecast { Outlook }
import ../rules/nest { Nest }
import ../rules/tide { kind_of }

pub fn mouthfuls(oxygen: Int) -> Text { in_mouthfuls(oxygen).to_fixed(1) }

pub fn seconds(ticks: Size) -> Text { "{ticks / second} s" }

// A tide's number, and its name if it has one.
pub fn tide_title(number: Size) -> Text {
  if kind_of(number).label is some(name) { "{number} ({name})" } else { "{number}" }
}

pub fn describe(clutch: Brood) -> Text {
  if clutch.eggs == 0 { return "No eggs" }
  state = if clutch.is_ripe() { "ready to hatch" } else { stage_at(clutch.age).label }
  "{clutch.eggs.with_noun("egg", "eggs")}, {state}"
}

// The oxygen that he has, and what he's working toward.
pub fn store(father: Father) -> Text {
  (oxygen, goal) = (father.nest.chamber.oxygen, father.oxygen_goal())
  (stored, wanted) = figures(oxygen, goal)
  if father.nest.brood.eggs > 0 {
    "{stored} mouthfuls, and he expects to need {wanted}"
  } else if oxygen < goal {
    "{stored} mouthfuls, and he wants {wanted} before he courts"
  } else {
    "{stored} mouthfuls, enough to court"
  }
}

// Both are to the nearest tenth of a mouthful, unless that would hide that he's short.
fn figures(oxygen: Size, goal: Size) -> (Text, Text) {
  (stored, wanted) = (mouthfuls(oxygen), mouthfuls(goal))
  if oxygen >= goal or stored != wanted { return (stored, wanted) }
  tenth = mouthful / 10
  (mouthfuls(oxygen / tenth * tenth), mouthfuls(goal.ceil_div(tenth) * tenth))
}

pub fn sea(outlook: Outlook) -> Text {
  match outlook {
    :reaches(wait, stay) => "Reaches his door in {seconds(wait)}, and stays {seconds(stay)}"
    :misses_until(number) => "Won't reach his door until tide {number}"
    :out_of_reach => "Out of the sea's reach"
    :leaves(wait) => "Leaves his door in {seconds(wait)}"
    :never_leaves => "Won't leave his door"
  }
}

pub fn activity(father: Father) -> Str {
  if father.nest.is_in_danger() and father.duty == :shelter {
    "Out of oxygen"
  } else {
    father.duty.label
  }
}

pub data News { text: Text, is_good: Bool }

// What's worth announcing, of all that has happened since his nest was as it was `before`.
pub fn news(before: Nest, father: Father) -> News? {
  claim (result?.is_good == false) == is_warning(before, father.nest)

  if father.nest.is_in_danger() and not before.is_in_danger() {
    return News { text: "{father.name}'s eggs have run out of oxygen.", is_good: false }
  }

  fry = father.nest.hatched - before.hatched
  if fry > 0 {
    return News {
      text: "{father.name}'s {fry.with_noun("egg has", "eggs have")} hatched.",
      is_good: true,
    }
  }

  none
}

// A warning is given as the danger begins, and not again while it lasts.
spec fn is_warning(before: Nest, now: Nest) -> Bool {
  now.is_in_danger() and not before.is_in_danger()
}

// Whether there has been a warning in the spell without oxygen that's going on at this moment.
spec fn has_warned(moments: [Father], now: Int) -> Bool {
  any warned in 1..=now {
    is_warning(moments[warned - 1].nest, moments[warned].nest)
      and every since in warned..=now { moments[since].nest.is_suffocating() }
  }
}

// No egg is lost without a warning for that spell without oxygen. `moments` is a father from tick
// to tick, and World claims `is_proper` of every tick.
pub proof fn no_egg_dies_unannounced(moments: [Father]) {
  require moments.size > 0 and not moments[0].nest.is_suffocating()
  require every k in 1..moments.size { conduct.is_proper(moments[k - 1], moments[k]) }
  claim every k in 1..moments.size {
    if moments[k].nest.lost > moments[k - 1].nest.lost { has_warned(moments, k - 1) }
  }

  prove every k in 0..moments.size {
    if moments[k].nest.is_in_danger() { has_warned(moments, k) }
  }
}
