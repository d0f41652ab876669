// Everything that's alive or moving. It knows nothing of the page or the GPU.
import ../rules/clock { second }
import ../rules/tide { Tide }
import ./colony
import ./father { Father }
import ./flats { Flats }

pub type World {
  pub readonly ticks: Size = 0,
  pub readonly tide: Tide,
  pub readonly flats: Flats,
  pub readonly fathers: List<Father>,
}

// It begins at low water, with the sea about to turn.
pub fn World.new() -> World {
  World { tide: Tide.new(2 * second), flats: Flats.new(), fathers: colony.founders() }
}

pub fn World.step(edit self) {
  @ticks += 1
  @tide.step()
  sea_level = @tide.level()
  @flats.step(sea_level, @ticks)
  for edit father in @fathers { father.step(edit @flats, sea_level) }
}
