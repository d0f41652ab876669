test "the route runs without a jump from the porch up into the dome" {
  burrow = Burrow { x: 88, bend_y: 28 }
  route = burrow.route(Flats.new())
  for k in -20..400 {
    gap = (route.at(F32(k) * 0.2) - route.at(F32(k + 1) * 0.2)).length()
    expect 0.19 < gap < 0.22
  }

  expect route.at(0).x == 83
  expect (route.at(route.length() + 10.5) - burrow.dome_center()).length() < 0.01
}
