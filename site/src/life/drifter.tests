test "a fry that hatches as the sea leaves waits in the burrow for the next tide" {
  (ground, burrow) = (Flats.new(), Burrow { x: 88, bend_y: 28 })
  var rng = random.new(1)
  var fry = Drifter.new(:fry, burrow.egg_place(0), burrow, ground, edit rng)
  for _ in 0..60 * 60 { fry.step(ground, 0) }
  expect fry.life > 0 and fry.at.y > burrow.door(ground).y + 4

  for _ in 0..10 * 60 { fry.step(ground, 25) }
  expect fry.life > 0 and fry.at.x < 60 and fry.at.y < -ground.height_at(fry.at.x)
}
