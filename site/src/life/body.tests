import ./burrow { Burrow }
import ./flats { Flats }

test "a fish that leaps on its porch comes down before it dives" {
  route = Burrow { x: 88, bend_y: 28 }.route(Flats.new())
  var body = Body { x: 83 }
  body.leap(4)
  for _ in 0..120 {
    body.go_in(route, 17, 50)
    body.settle(Expression {})
    expect body.lift == 0 or body.is_on_surface()
  }

  expect body.inside == 17
}
