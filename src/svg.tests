import ./print_file

test "colors keep their leading zeros" { expect hex(colors.rgb(0, 1, 171)) == "#0001ab" }

test "a dropped pattern has the shapes that its slanted tile reaches" {
  drawn = pattern(print_file.parse("repeat 8x6 drop 4\ncircle red at 6,2 radius 1")).text()
  expect drawn.contains("matrix(1 0.5 0 1 0 0)") and drawn.contains("matrix(1 -0.5 0 1 0 0)")
  expect drawn.count("<ellipse") == 2 and drawn.contains("translate(6 8)")
}
