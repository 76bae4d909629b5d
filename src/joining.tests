import random
import ./figure { Figure, may_cross_itself }

fn perimeter(outline: Outline) -> F64 {
  var total = 0.0
  for index, corner in outline {
    total += (outline[(index + 1) % outline.size] - corner).length()
  }

  total
}

test "two squares lose just the stretch where they meet" {
  square = [vec2(0.0, 0.0), vec2(2.0, 0.0), vec2(2.0, 2.0), vec2(0.0, 2.0)]
  (x, y, left) = each((0.0, 2.0, 12.0), (2.0, 0.0, 12.0), (2.0, 1.0, 14.0), (2.0, 3.0, 16.0))
  expect join(copy square[..], [vec2(0.0, 0.0), vec2(x, y)]).sum(perimeter) == left
}

// Going out to each outline and back by the same way adds nothing to what's filled.
fn filled_together(outlines: [Outline]) -> Figure {
  home = vec2(0.0, 0.0)
  :polygon([home, home] + outlines.flat_map(outline => outline + [outline[0], home]))
}

test "joined copies cover what they did apart, unless the polygon crosses itself" (seed: u32) {
  var rng = random.new(seed)
  corners = List.filled_by(rng.between(3, 7), _ => vec2(F64(rng.below(4)), F64(rng.below(4))))
  offsets = List.filled_by(4, _ => vec2(F64(rng.below(4)), F64(rng.below(4))))
  joined = filled_together(join(corners, offsets))
  for _ in 0..50 {
    point = vec2(rng.float(), rng.float()) * 6.0
    is_covered = offsets.any(offset => Figure.polygon(corners).covers(point - offset))
    expect joined.covers(point) == is_covered or (is_covered and may_cross_itself(corners))
  }
}
