test "the magnet comes down in four steps, and goes up in four without moving" {
  var magnet = Magnet {}, closeness = List<F32>()
  for step in 0..5 {
    magnet.follow(vec2(30, 20), true, step > 0)
    closeness.push(magnet.closeness())
  }

  for step in 0..4 {
    magnet.follow(vec2(90, 60), false, step == 0)
    closeness.push(magnet.closeness())
  }

  expect closeness == [0.25, 0.5, 0.75, 1, 1, 0.75, 0.5, 0.25, 0]
  expect magnet.at == vec2(30, 20) and magnet.field_at(magnet.at) == Vec2.zero()
}
