// The rules that compare a father as he `was` with how he is `now`, after one tick or one of the
// viewer's deeds. Father and World claim them of their methods. None of this is ever run.
import ../rules/clock { second }
import ./father { Father }

// The rules that have no exception.
pub spec fn is_proper(was: Father, now: Father) -> Bool {
  delivers_only_what_he_gulped(was, now)
    and gulps_only_in_open_air(was, now)
    and puts_air_ahead_of_food(was, now)
    and keeps_honest_books(was, now)
    and eggs_live_on_oxygen(was, now)
    and identical(now.burrow, was.burrow)
}

// Oxygen arrives one mouthful at a time. It took half a second to gulp, and it leaves his mouth.
pub spec fn delivers_only_what_he_gulped(was: Father, now: Father) -> Bool {
  delivered = now.nest.chamber.mouthfuls - was.nest.chamber.mouthfuls
  delivered == 0 or (delivered == 1 and was.gulp >= second / 2 and now.gulp == 0)
}

// His mouth fills a tick at a time, and only on the surface while his door is open.
pub spec fn gulps_only_in_open_air(was: Father, now: Father) -> Bool {
  now.gulp <= was.gulp
    or (now.gulp == was.gulp + 1 and now.memory.shut_for == 0 and now.body.inside == 0)
}

pub spec fn puts_air_ahead_of_food(was: Father, now: Father) -> Bool {
  if was.need() > was.nest.chamber.oxygen { now.belly <= was.belly }
}

// No count runs backward, and only what the eggs breathe is counted as used.
pub spec fn keeps_honest_books(was: Father, now: Father) -> Bool {
  0 <= now.nest.chamber.used - was.nest.chamber.used <= was.nest.brood.breath_after(0)
    and now.nest.chamber.released >= was.nest.chamber.released
    and now.nest.laid >= was.nest.laid
    and now.nest.hatched >= was.nest.hatched
    and now.nest.lost >= was.nest.lost
}

// Eggs begin from nothing, ripen only on a full breath, hatch only when they're ripe, and die only
// when there's no oxygen.
pub spec fn eggs_live_on_oxygen(was: Father, now: Father) -> Bool {
  (before, after) = (was.nest, now.nest)
  has_breathed = after.chamber.used == before.chamber.used + before.brood.breath_after(0)
  (after.laid == before.laid or after.brood.age == 0)
    and after.brood.age <= before.brood.age + (if has_breathed { 1 } else { 0 })
    and (after.hatched == before.hatched or before.brood.is_ripe())
    and (after.lost == before.lost or after.chamber.oxygen == 0)
}

// No oxygen goes out unless the eggs are ripe. Only a crab may break this rule.
pub spec fn keeps_air_in(was: Father, now: Father) -> Bool {
  was.nest.brood.is_ripe() or now.nest.chamber.released == was.nest.chamber.released
}

// Nothing has happened to his nest, his belly or his memory, and he has gulped nothing.
pub spec fn is_untouched(was: Father, now: Father) -> Bool {
  identical(now.nest, was.nest)
    and identical(now.memory, was.memory)
    and identical(now.burrow, was.burrow)
    and now.belly == was.belly
    and now.gulp <= was.gulp
}
