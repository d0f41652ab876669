// The six fathers, as the viewer first finds them. Their broods are of different ages, so that some
// hatch on nearly every tide.
import ../rules/brood { Age, EggCount, ripe_age }
import ../rules/clock { second }
import ../rules/memory { Memory, Span }
import ../rules/nest { Nest }
import ./burrow { Burrow }
import ./father { Father, full_belly }

// `tide` is how long he remembers his door staying shut, and `fed` is a percentage.
table Founder | label: Str | x: F32 | bend_y: F32 | eggs: EggCount | age: Age | mouthfuls: Int
    | tide: Span | fed: Int {
  bram  | "Bram"  | 30  | 30 | 44 | 20 * second  | 2 | 39 * second | 55
  otto  | "Otto"  | 59  | 28 | 50 | 110 * second | 3 | 36 * second | 85
  kip   | "Kip"   | 88  | 30 | 56 | ripe_age     | 5 | 34 * second | 75
  mungo | "Mungo" | 117 | 27 | 0  | 0            | 2 | 32 * second | 95
  silas | "Silas" | 146 | 29 | 52 | 70 * second  | 1 | 29 * second | 70
  wade  | "Wade"  | 175 | 27 | 48 | 150 * second | 5 | 28 * second | 45
}

pub fn founders() -> List<Father> {
  Founder.all.map(founder => {
    var nest = Nest.new()
    for _ in 0..founder.mouthfuls { nest.deliver_mouthful() }
    nest.lay(founder.eggs, age: founder.age)
    burrow = Burrow { x: founder.x, bend_y: founder.bend_y }
    Father.new(
      founder.label,
      burrow,
      nest,
      Memory.new(founder.tide),
      full_belly * founder.fed / 100,
    )
  })
}
