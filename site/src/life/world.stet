// Everything that's alive or moving. It knows nothing of the page or the GPU.
import ../rules/clock { second }
import ../rules/tide { Tide }
import ./flats { Flats }

pub type World { pub readonly ticks: Size = 0, pub readonly tide: Tide, pub readonly flats: Flats }

// It begins at low water, with the sea about to turn.
pub fn World.new() -> World { World { tide: Tide.new(2 * second), flats: Flats.new() } }

pub fn World.step(edit self) {
  @ticks += 1
  @tide.step()
  @flats.step(@tide.level(), @ticks)
}
