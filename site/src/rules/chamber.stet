// The pocket of air in a burrow's nursery. Other modules can only change a Chamber through these
// methods, so its books balance whatever they do.

// The oxygen in one mouthful. A new egg uses two of these units in a tick.
pub const mouthful = 120_000

pub fn in_mouthfuls(amount: Int) -> F32 { F32(amount) / F32(mouthful) }

// A pocket of this size just keeps the eggs on the ceiling out of the water.
pub const least_pocket = mouthful

// Once the pocket is this large, fresh air pushes stale air out.
pub const full_pocket = 7 * mouthful

// Oxygen that the eggs have used stays behind as `stale` air, so the pocket dims without shrinking.
pub type Chamber {
  pub readonly oxygen: Size = 0,
  pub readonly stale: Size = 0,
  pub readonly mouthfuls: Size = 0,
  pub readonly used: Size = 0,
  pub readonly released: Size = 0,
}
  // Oxygen changes only by whole mouthfuls delivered, and by amounts used or released.
  claim @oxygen == @mouthfuls * mouthful - @used - @released
  // The books are never rewritten, and a delivery is one mouthful.
  claim every method {
    old @mouthfuls <= @mouthfuls <= old @mouthfuls + 1
      and @used >= old @used
      and @released >= old @released
  }

pub fn Chamber.new() -> Chamber {
  claim result.oxygen == 0 and result.stale == 0 and result.mouthfuls == 0

  Chamber {}
}

// The size of the pocket.
pub fn Chamber.air(self) -> Int { @oxygen + @stale }

pub fn Chamber.deliver_mouthful(edit self) {
  claim @oxygen == old @oxygen + mouthful and @mouthfuls == old @mouthfuls + 1
  claim @used == old @used and @released == old @released
  claim @oxygen + @stale >= min(old @air() + mouthful, full_pocket)

  @oxygen += mouthful
  @mouthfuls += 1
  @stale = min(@stale, max(full_pocket - @oxygen, 0))
}

// Gives the eggs what they want, or else all that's left.
pub fn Chamber.use_oxygen(edit self, wanted: Size) {
  claim @used == old @used + min(wanted, old @oxygen)
  claim @mouthfuls == old @mouthfuls and @released == old @released
  claim @oxygen + @stale == old @air()

  amount = min(wanted, @oxygen)
  @oxygen -= amount
  @used += amount
  @stale += amount
}

// Lets out this much oxygen, or else all that there is.
pub fn Chamber.release_oxygen(edit self, amount: Size) {
  claim @released == old @released + min(amount, old @oxygen)
  claim @mouthfuls == old @mouthfuls and @used == old @used and @stale == old @stale

  lost = min(amount, @oxygen)
  @oxygen -= lost
  @released += lost
}

// Lets out this much stale air, or else all that there is.
pub fn Chamber.release_stale(edit self, amount: Size) {
  claim @stale == max(old @stale - amount, 0)
  claim identical(self, Chamber { ..old self, stale: @stale })

  @stale -= min(amount, @stale)
}
