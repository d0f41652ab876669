// What a father remembers of the tides: for how long each of the last few kept his door shut.
import ./clock { second }

pub const tides_remembered = 4

// Water that's gone sooner than this was a splash, and not a tide.
const shortest_tide = 3 * second

// He stops counting here, though a door that's been dug too low may stay shut for longer.
pub const longest_count = 120 * second

pub type Span = Int where 0 <= it <= longest_count

// `tides` has the oldest first. `shut_for` counts the tide that's over the door now.
pub type Memory { pub readonly tides: List<Span>, pub readonly shut_for: Span = 0 }
  where tides.size == tides_remembered
  claim @tides.size == 4

pub fn Memory.new(usual: Span) -> Memory { Memory { tides: List.filled(tides_remembered, usual) } }

// One tick passes. When the door opens, the tide that shut it takes the place of the oldest.
pub fn Memory.observe(edit self, is_door_covered: Bool) {
  claim if not is_door_covered and old @shut_for >= 3 * second {
    @tides == (old @tides)[1..] + [old @shut_for]
  } else {
    @tides == old @tides
  }

  claim @shut_for == (if is_door_covered { min(old @shut_for + 1, 120 * second) } else { 0 })

  if is_door_covered {
    @shut_for = min(@shut_for + 1, longest_count)
    return
  }

  if @shut_for >= shortest_tide {
    _ = @tides.remove(0)
    @tides.push(@shut_for)
  }

  @shut_for = 0
}

// He plans for the longest tide that he remembers, and a fifth as long again.
pub fn Memory.expected_tide(self) -> Size {
  claim every tide in @tides { result >= tide + tide / 5 }
  claim any tide in @tides { result == tide + tide / 5 }

  longest = @tides.max() else panic("a memory is never empty")
  longest + longest / 5
}
