import ./burrow { Burrow }
import ./flats { Flats }

test "a fish that leaps on its porch comes down before it dives" {
  route = Burrow { x: 88, bend_y: 28 }.route(Flats.new())
  var body = Body { x: 83 }
  body.leap(4)
  for _ in 0..120 {
    body.go_in(route, 17, 50)
    body.settle(Expression {})
    expect body.lift == 0 or body.is_on_surface()
  }

  expect body.inside == 17
}

test "a fish under the dome keeps its head up while the mud over it settles" {
  burrow = Burrow { x: 88, bend_y: 28 }
  var ground = Flats.new(), body = Body { x: 83 }
  for _ in 0..120 { ground.shape(88, 1) }
  for ticks in 0..600 {
    ground.step(0, ticks)
    route = burrow.route(ground)
    body.go_in(route, route.length(), 50)
    body.settle(Expression {})
    expect body.heading == 1
  }
}
