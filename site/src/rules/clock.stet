// The world moves in ticks, which are all the same length.

// The number of ticks in a second.
pub const second = 60

// The length of a tick, in seconds.
pub const tick: F32 = 1.0 / 60.0
