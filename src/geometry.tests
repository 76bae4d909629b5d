fn at(x: Coordinate, y: Coordinate) -> Point { Point { x, y } }

const upward = Triangle { tip: at(6, 0), second: at(12, 9), third: at(0, 9) }

test "triangles may share an edge or a corner" {
  expect are_apart(upward, Triangle { tip: at(12, 9), second: at(6, 0), third: at(18, 0) })
  expect are_apart(upward, upward.moved(at(12, 0)))
  expect not are_apart(upward, upward.moved(at(11, 0)))
}

test "triangles can overlap with no corner inside each other" {
  expect not are_apart(upward, upward)
  expect not are_apart(upward, Triangle { tip: at(6, 12), second: at(0, 3), third: at(12, 3) })
}

test "a triangle overlaps one that's inside it" {
  inner = Triangle { tip: at(6, 4), second: at(7, 6), third: at(5, 6) }
  expect not are_apart(upward, inner) and not are_apart(inner, upward)
}

test "the bounds reach every corner" {
  expect upward.moved(at(-2, 1)).bounds() == Bounds { left: -2, top: 1, right: 10, bottom: 10 }
}
