// The tide, which comes in, stands a while at its height, and ebbs. No two are quite alike, so a
// father's memory is only a guide.
import math { pi }
import shading { mix, random, sin }
import ./clock { second }
import ./forecast

part one_peak

// A tide takes this long, apart from the time that it stands.
pub const period = 84 * second
pub const high_water = period / 2

// It counts as high water for this long on each side of the peak.
const slack = 5 * second

pub const low_level: F32 = -4

pub const delay_step = 15 * second
pub const longest_delay = 3 * delay_step

pub type Phase = Int where 0 <= it < period
pub type Delay = Int where 0 <= it <= longest_delay

// `rise` is added to the height that a tide would have had, and `lingering` to the time that it
// stands there.
pub table Kind | label: Str? | rise: F32 | lingering: Size {
  ordinary     | none        | 0         | 0
  spring       | "spring"    | 3         | 15 * second
  slight       | none        | -8        | 0
  neap         | "neap"      | -16       | 0
}

// The tides follow a cycle of eight, from tide 1.
pub fn kind_of(number: Size) -> Kind {
  match (number - 1).floor_mod(8) + 1 {
    1 | 4 => :ordinary
    2 | 3 => :spring
    5 | 8 => :slight
    else => :neap
  }
}

fn height_of(number: Size) -> F32 {
  claim 10 <= result <= 34

  26.5 + 4 * random(number + 1000) + kind_of(number).rise
}

// The ticks for which a tide stays at its height, if it's left alone.
pub fn stand_of(number: Size) -> Size {
  (random(number) * 7).to_int_clamped(0, 7) * second + kind_of(number).lingering
}

// `stand` is how long this tide would still stay at its height if it were left alone, and `delay`
// is what the viewer has added to that.
pub type Tide {
  pub readonly number: Size = 1,
  pub readonly phase: Phase,
  pub readonly delay: Delay = 0,
  pub readonly stand: Size = 0,
}
  // High water doesn't end while any delay is left, and a delay is used up only by holding the sea.
  claim every method {
    if old @delay > 0 and old @state() is :high | :held { @state() is :high | :held }
  }
  claim every method {
    @delay >= old @delay
      or (old @state() == :held and identical(self, Tide { ..old self, delay: old @delay - 1 }))
  }

pub fn Tide.new(phase: Phase) -> Tide { Tide { phase } }

pub fn Tide.step(edit self) {
  claim forecast.is_a_tick_later(old self, self)

  if @phase == high_water and @stand > 0 {
    @stand -= 1
  } else if @state() == :held {
    @delay -= 1
  } else if @phase < period - 1 {
    @phase += 1
  } else {
    (@number, @phase) = (@number + 1, 0)
    @stand = stand_of(@number)
  }
}

// Holds the sea longer at this high water, or at the next if this one is over.
pub fn Tide.delay_ebb(edit self) {
  claim identical(self, Tide { ..old self, delay: min(old @delay + 15 * second, 45 * second) })

  @delay = min(@delay + delay_step, longest_delay)
}

// The height of the sea. It lingers far out, and then crosses the flats in a rush.
pub fn level_at(number: Size, phase: Phase) -> F32 {
  mix(low_level, height_of(number), fullness(phase))
}

// How far the sea has come from low water to high, from 0 to 1.
fn fullness(phase: Phase) -> F32 { sin(F32(phase) / F32(period) * pi).powi(5) }

pub fn Tide.level(self) -> F32 { level_at(@number, @phase) }

pub fn Tide.is_past_high_water(self) -> Bool { @phase >= high_water + slack }

// The number of the tide whose high water is coming. That's this one until the sea is going out.
pub fn Tide.coming(self) -> Size {
  if @is_past_high_water() { @number + 1 } else { @number }
}

pub fn Tide.coming_height(self) -> F32 { height_of(@coming()) }

pub table State | label: Str {
  low           | "low water"
  rising        | "coming in"
  high          | "high water"
  held          | "the ebb is held back"
  ebbing        | "going out"
}

pub fn Tide.state(self) -> State {
  from_high = @phase - high_water
  if from_high.abs() < slack {
    return if from_high >= 0 and @delay > 0 { :held } else { :high }
  }

  if from_high.abs() > 24 * second { return :low }
  if from_high < 0 { :rising } else { :ebbing }
}
