import ../rules/clock { second }
import ../rules/nest { nest_with }
import ./father { lone_father }

// What's shown when a nest goes from one state to the other.
fn traces_of(before: Nest, now: Nest) -> Traces {
  var traces = Traces.new()
  traces.record(before, lone_father(now), Flats.new())
  traces
}

test "a delivery fizzes, a leak bubbles, a dead egg sinks, and quiet breathing shows nothing" {
  before = nest_with(2, 50, 0)
  var delivered = before, leaked = before, breathed = before, starved = before
  delivered.deliver_mouthful()
  leaked.leak(500)
  for _ in 0..5 * second { breathed.breathe() }
  while starved.lost == 0 { starved.breathe() }

  shown = [delivered, leaked, breathed, starved].map(now => traces_of(before, now))
  expect shown.map(one => one.specks.first()?.kind) == [:fizz, none, none, :dead_egg]
  expect shown.map(one => one.drifters.first()?.kind) == [none, :bubble, none, none]
}

test "specks are soon forgotten" {
  var traces = Traces.new()
  ground = Flats.new()
  for kind in speck.Kind.all { traces.scatter(kind, vec2(50, 0), 3) }
  for _ in 0..3 * second { traces.step(ground, 0) }
  expect traces.specks.is_empty()
}
