import random
import ./geometry { Point, turn }

test "a flaw's numbers are written like other measurements" {
  expect Flaw.read("3,10,2x1-1/2")
    == Flaw { across: 30_000, down: 100_000, width: 20_000, length: 15_000 }
  expect Flaw.read("0,7/2,0.0001x9000")
    == Flaw { across: 0, down: 35_000, width: 1, length: length.longest }
}

test "a flaw needs four numbers within the limits, and some area" {
  malformed = ["", "3,10", "3,10,2", "3,10,2x", ",10,2x1", "3,10,2,1", "3,10,2x1x1", "3,10,2x1,"]
  negative = ["-3,10,2x1", "3,-10,2x1", "3,10,-2x1", "3,10,2x-1"]
  too_large = ["9001,10,2x1", "3,9001,2x1", "3,10,9001x1", "3,10,2x9001"]
  empty = ["3,10,0x2", "3,10,2x0", "3,10,0.00001x2"]
  for text in malformed { expect Flaw.read(text) is none }
  for texts in [negative, too_large] { expect texts.all(text => Flaw.read(text) is none) }
  for text in empty { expect Flaw.read(text) is none }
}

test "a flaw reads back as it's shown" (flaw: Flaw) { expect Flaw.read("{flaw}") == flaw }

const upward = Triangle {
  tip: Point { x: 16, y: 10 },
  second: Point { x: 22, y: 19 },
  third: Point { x: 10, y: 19 },
}

test "a cut may touch a flaw, at a corner, its base or a slanted edge" {
  (across, down) = each((15, 8), (22, 18), (8, 18), (15, 19), (12, 11), (18, 11))
  expect Flaw { across, down, width: 2, length: 2 }.spares(upward)
}

test "a flaw spoils a cut that it's inside, around, across or just into" {
  (across, down, width, length) =
    each((16, 15, 1, 1), (0, 0, 30, 30), (0, 14, 30, 1), (13, 0, 1, 30), (12, 11, 3, 2))
  expect not Flaw { across, down, width, length }.spares(upward)
}

// Whatever a small triangle shares with a rectangle is wide enough to hold a point of this grid.
const fineness = 60

fn on_grid(point: Point) -> Point { Point { x: point.x * fineness, y: point.y * fineness } }

fn model_overlaps(flaw: Flaw, cut: Triangle) -> Bool {
  (a, b, c) = (on_grid(cut.tip), on_grid(cut.second), on_grid(cut.third))
  for x in flaw.across * fineness..=(flaw.across + flaw.width) * fineness {
    for y in flaw.down * fineness..=(flaw.down + flaw.length) * fineness {
      point = Point { x, y }
      if turn(a, b, point) > 0 and turn(b, c, point) > 0 and turn(c, a, point) > 0 { return true }
    }
  }

  false
}

// The shapes are a few units wide, so that they often touch.
test "a cut is spared exactly if no point of the flaw is inside it" (seed: u32) {
  var rng = random.new(seed)
  for _ in 0..10 {
    corners = List.filled_by(3, _ => Point { x: rng.below(7), y: rng.below(7) })
    if turn(corners[0], corners[1], corners[2]) <= 0 { continue }

    cut = Triangle { tip: corners[0], second: corners[1], third: corners[2] }
    (across, down) = (rng.below(6), rng.below(6))
    flaw = Flaw { across, down, width: rng.between(1, 3), length: rng.between(1, 3) }
    expect flaw.spares(cut) != model_overlaps(flaw, cut)
  }
}
