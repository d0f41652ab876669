// The rules that compare a father as he `was` with how he is `now`, after one tick or one of the
// viewer's deeds. Father and World claim them of their methods. None of this is ever run.
import ../rules/brood { ripe_age }
import ../rules/chamber { mouthful }
import ../rules/clock { second }
import ../rules/duty { expected_need, oxygen_to_court }
import ./father { Father, full_belly }
import ./flats { Flats }

// The rules that have no exception.
pub spec fn is_proper(was: Father, now: Father) -> Bool {
  delivers_only_what_he_gulped(was, now)
    and gulps_only_in_open_air(was, now)
    and puts_air_ahead_of_food(was, now)
    and takes_only_eggs_he_can_keep(was, now)
    and keeps_honest_books(was, now)
    and eggs_live_on_oxygen(was, now)
    and shows_danger_in_time(was, now)
    and identical(now.burrow, was.burrow)
}

// Oxygen arrives one mouthful at a time. It took half a second to gulp, and it leaves his mouth.
pub spec fn delivers_only_what_he_gulped(was: Father, now: Father) -> Bool {
  delivered = now.nest.chamber.mouthfuls - was.nest.chamber.mouthfuls
  delivered == 0 or (delivered == 1 and was.gulp >= second / 2 and now.gulp == 0)
}

// His mouth fills a tick at a time, and only on the surface while his door is open.
pub spec fn gulps_only_in_open_air(was: Father, now: Father) -> Bool {
  now.gulp <= was.gulp
    or (now.gulp == was.gulp + 1 and not now.is_shut_in() and now.body.inside == 0)
}

spec fn is_short_of_air(father: Father) -> Bool {
  expected_need(father.nest.brood, father.memory) > father.nest.chamber.oxygen
}

pub spec fn puts_air_ahead_of_food(was: Father, now: Father) -> Bool {
  if is_short_of_air(was) { now.belly <= was.belly }
}

// No brood is laid with less oxygen in store than he then expects it to need.
pub spec fn takes_only_eggs_he_can_keep(was: Father, now: Father) -> Bool {
  if now.nest.laid > was.nest.laid { not is_short_of_air(now) }
}

// No count runs backward, and only what the eggs breathe is counted as used.
pub spec fn keeps_honest_books(was: Father, now: Father) -> Bool {
  0 <= now.nest.chamber.used - was.nest.chamber.used <= was.nest.brood.breath_after(0)
    and now.nest.chamber.released >= was.nest.chamber.released
    and now.nest.laid >= was.nest.laid
    and now.nest.hatched >= was.nest.hatched
    and now.nest.lost >= was.nest.lost
}

// Eggs begin from nothing, ripen only on a full breath, hatch only when they're ripe, and die only
// when there's no oxygen.
pub spec fn eggs_live_on_oxygen(was: Father, now: Father) -> Bool {
  (before, after) = (was.nest, now.nest)
  has_breathed = after.chamber.used == before.chamber.used + before.brood.breath_after(0)
  (after.laid == before.laid or after.brood.age == 0)
    and after.brood.age <= before.brood.age + (if has_breathed { 1 } else { 0 })
    and (after.hatched == before.hatched or before.brood.is_ripe())
    and (after.lost == before.lost or after.chamber.oxygen == 0)
}

// An egg dies only in a brood that's already shown to be in danger.
pub spec fn shows_danger_in_time(was: Father, now: Father) -> Bool {
  if now.nest.lost > was.nest.lost { was.nest.is_in_danger() }
}

// No oxygen goes out unless the eggs are ripe. Only a crab at an open door may break this rule.
pub spec fn keeps_air_in(was: Father, now: Father) -> Bool {
  was.nest.brood.is_ripe() or now.nest.chamber.released == was.nest.chamber.released
}

// Nothing has happened to his nest, his belly or his memory, he has gulped and chewed nothing, and
// any worm of his is still there.
pub spec fn is_untouched(was: Father, now: Father) -> Bool {
  identical(now.nest, was.nest)
    and identical(now.memory, was.memory)
    and identical(now.burrow, was.burrow)
    and now.belly == was.belly
    and now.gulp <= was.gulp
    and now.chewed() == was.chewed()
    and (if was.has_worm() { now.has_worm() })
}

// ## What he does in a tick

pub spec fn chooses_rightly(was: Father, now: Father, has_crab_at_door: Bool) -> Bool {
  is_shut_in = now.is_shut_in()
  is_frightened = was.fright > 0 and not is_shut_in
  is_facing_crab = has_crab_at_door and was.body.inside == 0 and not (is_shut_in or is_frightened)
  is_free = not (is_shut_in or is_frightened or is_facing_crab)
  may_eat = is_free and not is_short_of_air(was)
  is_hungry = was.belly < full_belly * 70 / 100
  is_too_poor_to_court =
    was.nest.brood.eggs == 0 and was.nest.chamber.oxygen < oxygen_to_court(was.memory)

  // The sea, a fright and a crab come ahead of air, air ahead of food, and food ahead of courting.
  // A worm is food, and comes ahead of grazing.
  (now.duty == :flood) == (is_shut_in and was.nest.brood.is_ripe())
    and (now.duty == :shelter) == (is_shut_in and not was.nest.brood.is_ripe())
    and (now.duty == :hide) == is_frightened
    and (now.duty == :defend) == is_facing_crab
    and (if is_free and is_short_of_air(was) { now.duty == :carry_air })
    and (now.duty == :eat_worm) == (may_eat and was.has_worm())
    and (if may_eat and is_hungry and not was.has_worm() { now.duty == :feed })
    and (if is_hungry or was.nest.brood.eggs > 0 { now.duty != :court })
    and (if is_free and is_too_poor_to_court { now.duty is :carry_air | :eat_worm | :feed })
    and keeps_to_his_duty(was, now)
}

// He eats only on the surface, and eats or begins a flood only when he has chosen to. He holds no
// air in his mouth while he defends the doorway, goes for food, courts or keeps watch.
spec fn keeps_to_his_duty(was: Father, now: Father) -> Bool {
  (if now.duty is not :eat_worm | :feed or now.body.inside != 0 {
    now.belly == max(was.belly - 1, 0)
  })
    and (if now.duty != :flood and not was.nest.is_flooding {
      not now.nest.is_flooding and now.nest.hatched == was.nest.hatched
    })
    and (if now.duty is :defend | :eat_worm | :feed | :court | :rest { now.gulp == 0 })
}

// He takes neither air nor food at a place that the sea is over, even if his door is open.
pub spec fn takes_nothing_from_the_sea(
  was: Father,
  now: Father,
  ground: Flats,
  sea_level: F32,
) -> Bool {
  if sea_level > ground.height_at(now.body.x) { now.gulp <= was.gulp and now.belly <= was.belly }
}

// Eggs ripen by one tick if they got all the oxygen that they wanted, and otherwise not at all.
pub spec fn eggs_ripen_with_each_breath(was: Father, now: Father) -> Bool {
  (before, after) = (was.nest, now.nest)
  has_breathed = after.chamber.used == before.chamber.used + before.brood.breath_after(0)
  if after.brood.eggs > 0 {
    after.brood.age
      == (if has_breathed { min(before.brood.age + 1, ripe_age) } else { before.brood.age })
  }
}

// Even ripe eggs keep their air until he chooses to flood them.
pub spec fn keeps_air_until_he_floods(was: Father, now: Father) -> Bool {
  if now.duty != :flood and not was.nest.is_flooding {
    now.nest.chamber.released == was.nest.chamber.released
  }
}

// Wherever he is, air goes on leaving a flooded nursery until that brood is gone.
pub spec fn flood_goes_on(was: Father, now: Father) -> Bool {
  (before, after) = (was.nest, now.nest)
  delivered = (after.chamber.mouthfuls - before.chamber.mouthfuls) * mouthful
  if before.is_flooding {
    after.hatched + after.lost == before.laid
      or (after.is_flooding and after.chamber.air() < before.chamber.air() + delivered)
  }
}

// ## Worms

// A worm lies there until the sea covers his door, or he has spent an unbroken second at it. Then
// he gains half a belly or what fits, less what he burns in any tick, and until then nothing.
pub spec fn eats_his_worm_whole(was: Father, now: Father) -> Bool {
  is_at_worm = now.duty == :eat_worm
    and now.body.inside == 0
    and (identical(now.body.x, now.burrow.porch()) or identical(now.body.x, now.burrow.x))
  is_gone = was.has_worm() and not now.has_worm() and not now.is_shut_in()

  if is_gone {
    is_at_worm
      and was.chewed() == second - 1
      and now.belly == min(was.belly + full_belly / 2, full_belly) - 1
  } else {
    (now.chewed() == 0 or (is_at_worm and now.chewed() == was.chewed() + 1))
      and (now.duty == :feed or now.belly == max(was.belly - 1, 0))
  }
}

// In a tick of grazing he swallows a bite of 9 units, and burns 1. That's spelled out here, so that
// a larger bite in father.stet would break the rule and not loosen it.
const most_from_grazing = 8

// His belly has gained more than a tick of grazing could account for.
spec fn is_treated(was: Father, now: Father) -> Bool {
  now.belly > was.belly + (if now.duty == :feed { most_from_grazing } else { 0 })
}

// No worm appears, and a treat uses up one that lay at his own door while that was open. Only a
// toss may break this rule.
pub spec fn gets_no_worm_for_free(was: Father, now: Father) -> Bool {
  (if now.has_worm() { was.has_worm() })
    and (if is_treated(was, now) {
      was.has_worm() and not now.has_worm() and not now.is_shut_in()
    })
}

// A worm feeds only the father that it was tossed to, only once, and not if the sea has covered
// his door. `moments` is a father from tick to tick between two tosses to him, whatever is tossed
// to the others.
pub proof fn a_worm_feeds_once(moments: [Father]) {
  require every k in 1..moments.size { gets_no_worm_for_free(moments[k - 1], moments[k]) }
  claim every k in 1..moments.size {
    if is_treated(moments[k - 1], moments[k]) {
      moments[0].has_worm()
        and (every earlier in 1..k { not is_treated(moments[earlier - 1], moments[earlier]) })
        and (every since in 0..=k { not moments[since].is_shut_in() })
    }
  }

  prove every k in 0..moments.size {
    if moments[k].has_worm() {
      every earlier in 0..=k { moments[earlier].has_worm() }
    }
  }
}

// ## His judgment

// He's shut in just while his door is covered, and counts each tick of that, up to two minutes.
// When his door opens, a count of three seconds or more takes the place of the oldest tide.
pub spec fn remembers_the_tide(was: Father, now: Father, is_door_covered: Bool) -> Bool {
  (before, after) = (was.memory, now.memory)
  has_tide_ended = not is_door_covered and before.shut_for >= 3 * second
  now.is_shut_in() == is_door_covered
    and after.shut_for == (if is_door_covered { min(before.shut_for + 1, 120 * second) } else { 0 })
    and (if has_tide_ended {
      after.tides == before.tides[1..] + [before.shut_for]
    } else {
      after.tides == before.tides
    })
}

// Whether his eggs will last for what's left of the tide that he expects.
spec fn is_provided_for(father: Father) -> Bool {
  father.nest.will_last(max(father.memory.expected_tide() - father.memory.shut_for, 0))
}

// His door is shut now, and hadn't yet been shut for as long as in some tide that he remembers.
spec fn is_in_familiar_tide(was: Father, now: Father) -> Bool {
  now.is_shut_in() and was.memory.tides.any(tide => was.memory.shut_for < tide)
}

// In a familiar tide, a father who's provided for loses no egg. He's still provided for afterward,
// even if he has been left a new brood.
pub spec fn rides_out_the_tide(was: Father, now: Father) -> Bool {
  if is_provided_for(was) and is_in_familiar_tide(was, now) {
    now.nest.lost == was.nest.lost and is_provided_for(now)
  }
}

// His judgment is sound. `moments` is a father from tick to tick, beginning whenever his store
// meets his expected need. However long he's then shut in by a familiar tide, he loses no egg,
// not even one that's laid meanwhile.
pub proof fn judgment_is_sound(moments: [Father]) {
  require moments.size > 0 and not is_short_of_air(moments[0])
  require every k in 1..moments.size {
    rides_out_the_tide(moments[k - 1], moments[k])
      and is_in_familiar_tide(moments[k - 1], moments[k])
  }

  claim every now in moments { now.nest.lost == moments[0].nest.lost }

  prove is_provided_for(moments[0])
  prove every k in 0..moments.size {
    is_provided_for(moments[k]) and moments[k].nest.lost == moments[0].nest.lost
  }
}

// ## How long the air lasts

// Unless oxygen is let out, the time on his card falls by no more than a tick.
pub spec fn air_lasts_as_foretold(was: Father, now: Father) -> Bool {
  if now.nest.chamber.released == was.nest.chamber.released
      and was.nest.air_lasts() is some(before)
      and before > 0 {
    now.nest.air_lasts() is some(after) and after >= before - 1 and now.nest.lost == was.nest.lost
  }
}

// Eggs never run short sooner than his card says, unless oxygen is let out. `moments` is a father
// from tick to tick, beginning when the card is read.
pub proof fn eggs_never_run_short_sooner(moments: [Father], foretold: Size) {
  require moments.size > 0 and moments[0].nest.air_lasts() == foretold
  require every k in 1..moments.size {
    air_lasts_as_foretold(moments[k - 1], moments[k])
      and moments[k].nest.chamber.released == moments[k - 1].nest.chamber.released
  }

  claim every k, now in moments {
    if k < foretold { not now.nest.is_suffocating() }
  }

  prove every k in 0..moments.size {
    if k < foretold {
      moments[k].nest.air_lasts() is some(left) and left >= foretold - k
    }
  }
}

// ## What other creatures may do to him

spec fn is_changed_only_in_nest(was: Father, now: Father) -> Bool {
  identical(now.memory, was.memory)
    and identical(now.burrow, was.burrow)
    and identical(now.body, was.body)
    and (now.belly, now.gulp, now.duty) == (was.belly, was.gulp, was.duty)
    and now.worm == was.worm
    and now.nest.hatched == was.nest.hatched
    and now.nest.lost == was.nest.lost
    and now.nest.is_flooding == was.nest.is_flooding
}

// A crab may let air out, and that's all.
pub spec fn has_at_most_leaked(was: Father, now: Father) -> Bool {
  is_changed_only_in_nest(was, now)
    and now.nest.brood == was.nest.brood
    and now.nest.chamber.mouthfuls == was.nest.chamber.mouthfuls
    and now.nest.chamber.used == was.nest.chamber.used
    and now.nest.chamber.released >= was.nest.chamber.released
    and now.nest.chamber.stale <= was.nest.chamber.stale
}

// A female may lay new eggs in an empty nest that has the oxygen for them, and that's all.
pub spec fn has_at_most_received_eggs(was: Father, now: Father) -> Bool {
  is_changed_only_in_nest(was, now)
    and identical(now.nest.chamber, was.nest.chamber)
    and (now.nest.brood == was.nest.brood or (was.nest.brood.eggs == 0 and now.nest.brood.age == 0))
    and takes_only_eggs_he_can_keep(was, now)
}
