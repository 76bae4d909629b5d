import random
import ./length { inch }
import ./wedge { Template, Wedge }

test "the first copy is passed over if it's in the way of two others" {
  shape = Wedge(Template { size: :side(2 * inch), seam: inch / 4 }, 0).cut
  tips = [2, 0, 4].map(x => Point { x: x * inch, y: 0 })
  expect choose_apart(shape, tips, 2) == [tips[1], tips[2]]
  expect choose_apart(shape, tips, 3) is none
}

// The model tries each cut in the set and out of it.
fn model_most_apart(cuts: [Triangle]) -> Int {
  first = cuts.first() else return 0
  beside = cuts[1..].filter(cut => are_apart(cut, first))
  max(1 + model_most_apart(beside), model_most_apart(cuts[1..]))
}

// The triangle is a few units wide, so that copies often touch or coincide.
test "as many copies are chosen as can be apart, and no more" (seed: u32) {
  var rng = random.new(seed)
  shape = Triangle {
    tip: geometry.origin,
    second: Point { x: rng.between(1, 3), y: rng.between(1, 5) },
    third: Point { x: -rng.between(1, 3), y: rng.between(1, 5) },
  }

  tips = List.filled_by(rng.below(24), _ => Point { x: rng.below(10), y: rng.below(10) })
  most = model_most_apart(tips.map(tip => shape.moved(tip)))
  expect choose_apart(shape, tips, most + 1) is none

  for count in 1..=most {
    chosen = choose_apart(shape, tips, count) else panic("the model found this many")
    expect chosen.size == count and chosen.all(tip => tips.has(tip))
    for index, tip in chosen {
      expect chosen[..index].all(other => are_apart(shape.moved(tip), shape.moved(other)))
    }
  }
}
