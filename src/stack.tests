import random
import ./layout { Layout }
import ./length { inch, longest, yard }
import ./repeat { Repeat }

const four_yards = Cloth {
  width: 42 * inch,
  length: 4 * yard,
  repeat: Repeat { width: 24 * inch, height: 24 * inch },
}

test "four yards of a 24-inch repeat give 108 blocks" {
  stack = Stack(four_yards, 37_500, each(108, 109, Int.max_value()))
  expect stack.strips == 6 and stack.piles == 108
}

test "an exact fit in length fits" {
  expect Stack(Cloth { ..four_yards, length: 1_237_500 }, 37_500, 1).piles == 1
  expect Stack(Cloth { ..four_yards, length: 1_237_499 }, 37_500, 1).piles == 0
}

test "exactly 250 yards can be bought, and no more" {
  cloth = Cloth { ..four_yards, width: 5 * inch, repeat: Repeat { width: inch, height: inch } }
  expect need(cloth, 4 * inch, 375) == :yards(Yards { length: 250 * yard })
  expect need(cloth, 4 * inch, each(376, Int.max_value())) == :more_than_longest
}

// A half side is 0.57735 inch. Steps of 0.5773 or 0.5774 would gain or lose a triangle.
test "rounding doesn't add up across the widest cloth" {
  stack = Stack(Cloth { ..four_yards, width: longest, length: 121 * inch }, inch, 20_000)
  expect stack.piles == 15_587
  expect stack.cut_pile(15_586, inch / 4).cuts[0].bounds().right == 89_997_359
}

data Order { cloth: Cloth, height: Extent, seam: Length, wanted: Count }

// Lengths in eighths make exact fits common, and finer ones try the rounding.
fn draw_order(seed: u32) -> Order {
  var rng = random.new(seed)
  step = if rng.below(2) == 0 { inch / 8 } else { 1 }
  height = rng.between(1, 12 * inch).round_up(step)
  cloth = Cloth {
    width: rng.between(1, 20 * inch).round_up(step),
    length: rng.between(1, 4 * yard).round_up(step),
    repeat: Repeat { width: rng.between(1, 12 * inch), height, drop: rng.below(height) },
  }

  seam = rng.below(inch / 2)
  cut = (3 * seam + rng.between(2_166, 4 * inch)).round_up(step)
  Order { cloth, height: cut, seam, wanted: rng.between(1, 40) }
}

fn model_layer_ends(order: Order, strips: Int) -> List<Int> {
  var layer = 0
  while layer < strips * order.height { layer += order.cloth.repeat.height }
  [layer, 2 * layer, 3 * layer, 4 * layer, 5 * layer, 5 * layer + strips * order.height]
}

// Cuts one triangle at a time, as a quilter would.
fn model_places(order: Order) -> List<Place> {
  side = F64(order.height) / F64(0.75).sqrt()
  var places = List<Place>(), strip = 0
  while model_layer_ends(order, strip + 1)[5] <= order.cloth.length {
    var triangle = 0
    while places.size < order.wanted
        and F64(triangle) * side / 2.0 + side <= F64(order.cloth.width) {
      places.push(Place { strip, triangle })
      triangle += 1
    }

    strip += 1
  }

  places
}

test "a stack has the layers, strips and piles that the model cuts" (seed: u32) {
  order = draw_order(seed)
  (stack, places) = (Stack(order.cloth, order.height, order.wanted), model_places(order))
  expect List.filled_by(stack.piles, pile => stack.place(pile)) == places
  expect stack.strips == Set.of(places.map(place => place.strip)).size
  expect List.filled_by(6, layer => stack.layer_end(layer)) == model_layer_ends(order, stack.strips)
}

test "piles start at the left edge, share knife lines, and fit with any corners" (seed: u32) {
  order = draw_order(seed)
  stack = Stack(order.cloth, order.height, order.wanted)
  var layout = Layout(order.cloth), rng = random.new(seed)
  for index in 0..stack.piles {
    pile = stack.cut_pile(index, order.seam)
    expect layout.add(pile.choices()[rng.below(3)])

    (cut, triangle) = (pile.cuts[0], stack.place(index).triangle)
    expect (cut.tip.y < cut.second.y) == (triangle % 2 == 0)
    if triangle == 0 {
      expect cut.bounds().left == 0
    } else {
      before = stack.cut_pile(index - 1, order.seam).cuts[0].corners()
      expect cut.corners().count(a => before.any(b => a.y == b.y and 0 <= a.x - b.x <= 1)) == 2
    }
  }
}

fn Order.piles_from(self, length: Int) -> Int {
  if length == 0 { 0 } else { Stack(Cloth { ..@cloth, length }, @height, @wanted).piles }
}

test "the yards to buy are enough, and an eighth less isn't" (seed: u32) {
  order = Order { ..draw_order(seed), wanted: each(1, 12, 3_000) }
  match need(order.cloth, order.height, order.wanted) {
    :yards(yards) => {
      expect yards.length % 45_000 == 0
      expect order.piles_from(yards.length) == order.wanted
      expect order.piles_from(yards.length - 45_000) < order.wanted
    }
    :more_than_longest => expect 0 < order.piles_from(longest) < order.wanted
    :wider_cloth => expect order.piles_from(longest) == 0
  }
}
