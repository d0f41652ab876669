// The mud along the cutaway, as a row of columns. It can be moved about, but never made or lost.

pub const column_count = 113

// Heights are counted in grains. No column can be dug down to the nurseries, or piled out of sight.
pub const lowest = -7000
pub const highest = 34_000

pub type Column = Int where 0 <= it < column_count

// A column that has another on its right.
pub type Gap = Int where 0 <= it < column_count - 1

pub type Height = Int where lowest <= it <= highest

// `natural` is the shape that the flats began with.
pub type Mud { pub readonly heights: List<Height>, pub readonly natural: List<Height> }
  where heights.size == column_count and natural.size == column_count
  claim @heights.sum() == @natural.sum()
  claim every method { @natural == old @natural }

pub fn Mud.new(height_of: fn(Column) -> Height) -> Mud {
  natural = List.filled_by(column_count, column => height_of(column))
  Mud { heights: natural, natural }
}

// Moves grains from a column to the one on its right, or back if `grains` is negative. It moves as
// many of them as one can spare and the other can take.
pub fn Mud.shift(edit self, left: Gap, grains: Int) {
  spec from = old @heights[left] - grains
  spec to = old @heights[left + 1] + grains
  claim if lowest <= from <= highest and lowest <= to <= highest { @heights[left] == from }
  claim every other in 0..column_count {
    other == left or other == left + 1 or @heights[other] == (old @heights)[other]
  }

  claim @natural == old @natural

  most_right = min(@heights[left] - lowest, highest - @heights[left + 1])
  most_left = min(@heights[left + 1] - lowest, highest - @heights[left])
  moved = grains.clamp(-most_left, most_right)
  @heights[left] -= moved
  @heights[left + 1] += moved
}
