test "zooming keeps the place under the pointer where it is" {
  var camera = Camera.new()
  spot = vec2(0.25, 0.75)
  camera.drag(spot, spot, 2)
  expect (camera.place_at(spot) - vec2(56, 19)).length() < 0.001
  expect camera.view().size == vec2(112, 70)
}

test "no drag or zoom leaves the scene" (moves: List<(i8, i8, u8)>) {
  var camera = Camera.new()
  for (dx, dy, scale) in moves {
    camera.drag(vec2(0.5, 0.5), vec2(F32(dx), F32(dy)) / 50, F32(scale) / 64)
    (top_left, bottom_right) = (camera.place_at(vec2(0, 0)), camera.place_at(vec2(1, 1)))
    expect top_left.x > -0.01 and top_left.y > -86.01
    expect bottom_right.x < 224.01 and bottom_right.y < 54.01 and camera.view().size.x >= 56
  }
}

test "a phone can be dragged to either end of the flats" {
  var camera = Camera.new()
  camera.resize(0.5)
  camera.drag(vec2(0, 0), vec2(9, 0), 1)
  expect camera.view().top_left.x == 0
  camera.drag(vec2(9, 0), vec2(0, 0), 1)
  expect camera.place_at(vec2(1, 0)).x == 224
}

// The view is 112 wide, and begins with 112 at its middle.
test "a place is brought to the middle only if it's near the edge of the view or beyond it" {
  (x, middle) = each((112, 112), (147, 112), (77, 112), (149, 149), (75, 75), (220, 168))
  var camera = Camera.new()
  camera.drag(vec2(0.5, 0.5), vec2(0.5, 0.5), 2)
  camera.bring_into_view(F32(x))
  expect camera.place_at(vec2(0.5, 0.5)).x == F32(middle)
}
