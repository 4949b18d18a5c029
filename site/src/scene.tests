test "the street keeps the same time at any frame rate" {
  rate = each(16, 64, 128)
  var scene = Scene(:bus_stop_lane)
  for _ in 0..2 * rate { scene.advance(1.0 / F64(rate)) }
  expect scene.game.time == 120
}
