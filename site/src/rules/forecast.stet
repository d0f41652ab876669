// When the sea will cover a door and leave it. This is for the viewer, and no father knows it.
import ./tide { Tide, high_water, level_at, period, stand_of }

// That's this tide and the next seven.
pub const tides_foretold = 8

// One tide is over a door for the ticks in `from..to`, where the present one is 0.
pub data Cover { number: Size, from: Size, to: Size }

pub fn Cover.ticks(self) -> Size { @to - @from }

// What's yet to come of one tide, at a door of this height.
pub fn cover(now: Tide, number: Size, door: F32) -> Cover {
  (reaching, leaving) = crossings(number, door)
  Cover { number, from: ticks_until(now, number, reaching), to: ticks_until(now, number, leaving) }
}

// The ticks until that tide gets to that phase, if no more delay is asked for, or 0 if it has. A
// phase of `period` is the tide's end.
pub fn ticks_until(now: Tide, number: Size, phase: Int) -> Size {
  require 0 <= phase <= period
  claim result == time_to(now, number, phase)

  moving = (number - now.number) * period + phase - now.phase
  if moving <= 0 { return 0 }

  // The sea stops at each high water on the way.
  last_peak = if phase > high_water { number } else { number - 1 }
  var standing = if now.phase <= high_water and now.number <= last_peak { now.stand } else { 0 }
  for later in now.number + 1..last_peak + 1 { standing += stand_of(later) }
  moving + standing + (if now.coming() <= last_peak { now.delay } else { 0 })
}

// The phases at which a tide reaches a height and leaves it. They're the same if it falls short.
fn crossings(number: Size, door: F32) -> (Int, Int) {
  claim 0 <= result.0 <= result.1 <= period
  claim every phase in 0..period {
    (level_at(number, phase) > door) == (result.0 <= phase < result.1)
  }

  reaching = first_phase(0, high_water + 1, phase => level_at(number, phase) > door)
  leaving = first_phase(high_water + 1, period, phase => not (level_at(number, phase) > door))
  prove every phase in 0..period {
    (level_at(number, phase) > door) == (reaching <= phase < leaving)
  } by {
    if phase < reaching {
      tide.rises_and_falls(number, phase, reaching - 1)
    } else if phase <= high_water {
      tide.rises_and_falls(number, reaching, phase)
    } else if phase < leaving {
      tide.rises_and_falls(number, phase, leaving - 1)
    } else {
      tide.rises_and_falls(number, leaving, phase)
    }
  }

  (reaching, leaving)
}

// A binary search, which returns `to` if no phase passes. All those after one that passes must too.
fn first_phase(from: Int, to: Int, passes: fn(Int) -> Bool) -> Int {
  require 0 <= from <= to <= period
  claim from <= result <= to
  claim (result == from or not passes(result - 1)) and (result == to or passes(result))

  var low = from, high = to
  while low < high {
    invariant from <= low <= high <= to

    middle = (low + high) / 2
    if passes(middle) { high = middle } else { low = middle + 1 }
  }

  low
}

// The next thing that the sea will do at a door. The times are in ticks.
pub type Outlook =
  | reaches(wait: Size, stay: Size)
  | misses_until(number: Size)
  | out_of_reach
  | leaves(wait: Size)
  | never_leaves

pub fn outlook(now: Tide, door: F32) -> Outlook {
  if door < tide.low_level { return :never_leaves }
  if now.level() > door { return :leaves(cover(now, now.number, door).to) }
  for number in now.coming()..now.number + tides_foretold {
    next = cover(now, number, door)
    if next.ticks() == 0 { continue }
    if number > now.coming() { return :misses_until(number) }
    return :reaches(next.from, next.ticks())
  }

  :out_of_reach
}

// ## Why the forecast is true

// This is `ticks_until` for proofs, and is kept apart from it so that one slip can't change both.
// What makes it right is `is_a_tick_later`, and that it's 0 on arrival.
spec fn time_to(now: Tide, number: Size, phase: Int) -> Int {
  claim result >= 0
  claim if 0 <= phase <= period {
    (result == 0) == (now.number * period + now.phase >= number * period + phase)
  }

  moving = (number - now.number) * period + phase - now.phase
  last_peak = if phase > high_water { number } else { number - 1 }
  own_stand = if now.phase <= high_water and now.number <= last_peak { now.stand } else { 0 }
  later_stands = stands_between(now.number, last_peak)
  held_peak = if now.is_past_high_water() { now.number + 1 } else { now.number }
  held = if held_peak <= last_peak { now.delay } else { 0 }
  if moving <= 0 { 0 } else { moving + own_stand + later_stands + held }
}

// How long the tides after one stand in all, up to and including another.
spec fn stands_between(earlier: Size, last: Int) -> Int {
  decreases last - earlier
  claim result >= 0

  if last <= earlier or last > Size.largest() { return 0 }
  stand_of(earlier + 1) + stands_between(earlier + 1, last)
}

// Everything that's yet to come is one tick nearer. Tide and World claim this of their steps.
pub spec fn is_a_tick_later(was: Tide, now: Tide) -> Bool {
  every number: Size {
    every phase in 0..=period {
      time_to(now, number, phase) == max(time_to(was, number, phase) - 1, 0)
    }
  }
}

// The forecast is true. `moments` is the tide from tick to tick, beginning when it's made.
pub proof fn comes_true(moments: [Tide], number: Size, door: F32) {
  require moments.size > 0
  require every k in 1..moments.size { is_a_tick_later(moments[k - 1], moments[k]) }
  claim if cover(moments[0], number, door) returns foretold {
    every k, now in moments {
      (now.number == number and now.level() > door) == (foretold.from <= k < foretold.to)
    }
  }

  prove every k in 0..moments.size {
    every phase in 0..=period {
      time_to(moments[k], number, phase) == max(time_to(moments[0], number, phase) - k, 0)
    }
  }
}
