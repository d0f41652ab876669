// The surface of the mud: its shape, which the viewer can change, and the film of algae on it.
// Across the whole world, x runs right from 0 to `width`, and y runs down. A height is a negative
// y.
import shading { abs, mix, noise, sin, smoothstep, tanh, vec2 }
import ../rules/clock { tick }
import ../rules/mud { Column, Gap, Mud, column_count }

const column_width: F32 = 2
pub const width: F32 = F32(column_count - 1) * column_width
const grains_per_unit: F32 = 1000

// Mud slides wherever neighboring columns differ by more grains than this.
const steepest = 1700

// A tool draws mud from, or spreads it to, this far on each side.
const tool_reach: F32 = 30

// `algae` runs from 0 to 1 for each column.
pub type Flats { pub readonly mud: Mud, pub readonly algae: List<F32> }
  claim every method { @mud.natural == old @mud.natural }

pub fn Flats.new() -> Flats {
  Flats {
    mud: Mud.new(column => {
      grains = natural_height(x_of(column)) * grains_per_unit
      grains.to_int_clamped(mud.lowest, mud.highest)
    }),
    algae: List.filled_by(column_count, column => 0.4 + 0.6 * lushness(column)),
  }
}

// The flats climb gently from a creek on the left to a mangrove bank on the right.
fn natural_height(x: F32) -> F32 {
  slope = 3.6 + x * 0.062 + sin(x * 0.105 - 1.2) * 1.1
  mix(-6.5, slope, smoothstep(-2, 24, x)) + 15 * smoothstep(192, 222, x)
}

fn lushness(column: Column) -> F32 { noise(vec2(F32(column) * 0.23, 0.5)) }

pub fn x_of(column: Int) -> F32 { F32(column) * column_width }

fn column_at(x: F32) -> Column { (x / column_width + 0.5).to_int_clamped(0, column_count - 1) }

// The column to the left of x, and how far x is from there to the next. Beyond its ends, the world
// goes on level.
pub fn locate(x: F32) -> (Gap, F32) {
  left = (x / column_width).to_int_clamped(0, column_count - 2)
  (left, (x / column_width - F32(left)).clamp(0, 1))
}

pub fn Flats.column_height(self, column: Column) -> F32 {
  F32(@mud.heights[column]) / grains_per_unit
}

pub fn Flats.height_at(self, x: F32) -> F32 {
  (left, across) = locate(x)
  mix(@column_height(left), @column_height(left + 1), across)
}

pub fn Flats.algae_at(self, x: F32) -> F32 { @algae[column_at(x)] }

// One tick of nibbling.
pub fn Flats.graze(edit self, x: F32) { @algae[column_at(x)] = max(@algae_at(x) - 0.45 * tick, 0) }

// One tick of the viewer's tool. A `lift` of 1 draws mud in to x, and -1 pushes it away.
pub fn Flats.shape(edit self, x: F32, lift: F32) {
  for left in 0..column_count - 1 {
    offset = x_of(left) + column_width / 2 - x
    flow = -lift * tanh(offset / 7) * smoothstep(tool_reach, 6, abs(offset))

    // The mud around the tool is stirred soft, which keeps its shapes round.
    softness = 0.2 * abs(lift) * smoothstep(tool_reach * 1.5, tool_reach * 0.8, abs(offset))
    @mud.shift(left, (flow * 500 + F32(@unnatural_drop(left)) * softness).to_int_clamped())
  }
}

// How much farther the mud falls across a gap than it did at first.
fn Flats.unnatural_drop(self, left: Gap) -> Int {
  @mud.heights[left] - @mud.heights[left + 1] - (@mud.natural[left] - @mud.natural[left + 1])
}

// Algae grow back under water. Steep mud slides at once, and over some minutes the flats settle
// back to their natural shape.
pub fn Flats.step(edit self, sea_level: F32, ticks: Int) {
  for column in 0..column_count {
    growth = if @column_height(column) < sea_level { 0.035 * tick } else { 0.004 * tick }
    @algae[column] = min(@algae[column] + growth * (0.4 + lushness(column)), 1)
  }

  for left in 0..column_count - 1 {
    drop = @mud.heights[left] - @mud.heights[left + 1]

    @mud.shift(left, (drop - drop.clamp(-steepest, steepest)) / 3)
    if ticks % 30 == 0 { @mud.shift(left, @unnatural_drop(left) / 30) }
  }
}
