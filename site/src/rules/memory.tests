fn live_through(edit memory: Memory, seconds: Int) {
  for _ in 0..seconds * second { memory.observe(true) }
  memory.observe(false)
}

test "one long tide makes him wary, until four more have pushed it out" {
  var memory = Memory.new(30 * second)
  live_through(edit memory, 50)
  for _ in 0..4 {
    expect memory.expected_tide() == 60 * second
    live_through(edit memory, 20)
  }

  expect memory.expected_tide() == 24 * second
}

test "a splash isn't remembered, and an endless tide counts as two minutes" {
  var memory = Memory.new(30 * second)
  live_through(edit memory, 2)
  expect memory.tides == [1800, 1800, 1800, 1800]
  live_through(edit memory, 500)
  expect memory.tides == [1800, 1800, 1800, 7200]
}
