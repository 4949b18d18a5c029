import ../rules/space { pixels }

// With its restaurant, this is 2,000 pixels long.
const avenue = Street { trays: [], plate: pixels(1660, 250) }
const monitor = Point(1000.0, 700.0)

test "the camera follows its focus, and stops at the ends of the street" {
  (focus, left) = each((100.0, 0.0), (900.0, 400.0), (1900.0, 1000.0))
  view = Camera.on(avenue, monitor, Point(focus, -200.0))
  expect (view.left(), view.top(), view.scale) == (left, -700.0, 1.0)
}

test "the camera pulls back to keep a soaring jump in sight" {
  expect Camera.on(avenue, monitor, Point(900.0, -805.0)).top() == -875.0
}

test "the whole street can be seen at once" {
  view = Camera.on_all(avenue, monitor)
  expect (view.left(), view.width()) == (0.0, 2000.0)
}
