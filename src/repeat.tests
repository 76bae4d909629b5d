test "a straight repeat wraps both ways" {
  repeat = Repeat { width: 10, height: 8 }
  expect repeat.position(Point { x: 23, y: 16 }) == Point { x: 3, y: 0 }
  expect repeat.position(Point { x: -1, y: -1 }) == Point { x: 9, y: 7 }
}

test "each column of a drop repeat starts lower" {
  repeat = Repeat { width: 10, height: 9, drop: 3 }
  (x, y) = each((10, 3), (20, 6), (30, 0), (-10, -3))
  expect repeat.position(Point { x, y }) == Point { x: 0, y: 0 }
  expect repeat.position(Point { x: 10, y: 0 }) == Point { x: 0, y: 6 }
}
