test "breathing dims a pocket without shrinking it, and can't take more than there is" {
  var chamber = Chamber.new()
  chamber.deliver_mouthful()
  chamber.use_oxygen(20_000)
  expect (chamber.oxygen, chamber.stale) == (100_000, 20_000)
  chamber.use_oxygen(500_000)
  expect (chamber.oxygen, chamber.used, chamber.air()) == (0, 120_000, 120_000)
}

test "fresh air pushes stale air out of a full pocket" {
  var chamber = Chamber.new()
  for _ in 0..7 { chamber.deliver_mouthful() }
  chamber.use_oxygen(3 * mouthful)
  chamber.deliver_mouthful()
  expect (chamber.oxygen, chamber.stale, chamber.released) == (5 * mouthful, 2 * mouthful, 0)
}
