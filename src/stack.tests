// These also test the knife lines, the count of piles and the yards, by the stacks that they give.
import random
import ./flaw { Flaw }
import ./geometry { Point, Triangle }
import ./layout { Cloth, Layout }
import ./length { Extent, Yards, inch, longest, yard }
import ./repeat { Repeat }
import ./yardage { need }

const four_yards = Cloth {
  width: 42 * inch,
  length: 4 * yard,
  repeat: Repeat { width: 24 * inch, height: 24 * inch },
}

fn strips_of(cloth: Cloth, strip_height: Extent) -> Setup { Setup { cloth, strip_height } }

test "four yards of a 24-inch repeat give 108 blocks" {
  stack = Stack(strips_of(four_yards, 37_500), each(108, 109, Int.max_value()))
  expect stack.strips == 6 and stack.piles() == 108
}

test "an exact fit in length fits" {
  expect Stack(strips_of(Cloth { ..four_yards, length: 1_237_500 }, 37_500), 1).piles() == 1
  expect Stack(strips_of(Cloth { ..four_yards, length: 1_237_499 }, 37_500), 1).piles() == 0
}

test "exactly 250 yards can be bought, and no more" {
  cloth = Cloth { ..four_yards, width: 5 * inch, repeat: Repeat { width: inch, height: inch } }
  setup = strips_of(cloth, 4 * inch)
  expect need(setup, 375) == :yards(Yards { length: 250 * yard })
  expect need(setup, each(376, Int.max_value())) == :more_than_longest
}

// A half side is 0.57735 inch. Steps of 0.5773 or 0.5774 would gain or lose a triangle.
test "rounding doesn't add up across the widest cloth" {
  stack = Stack(strips_of(Cloth { ..four_yards, width: longest, length: 121 * inch }, inch), 20_000)
  expect stack.piles() == 15_587
  expect stack.cut_pile(15_586, inch / 4).cuts[0].bounds().right == 89_997_359
}

// Each strip has two triangles, and a layer is one repeat long for each strip.
fn narrow_cloth(yards: Int, flaw: Str) -> Setup {
  repeat = Repeat { width: 4 * inch, height: 4 * inch }
  flaws = [Flaw.read(flaw) else panic("this is a flaw")]
  strips_of(Cloth { width: 8 * inch, length: yards * yard, repeat, flaws }, 4 * inch)
}

test "a flaw in any one layer costs the pile, and its neighbor keeps its place" {
  stack = Stack(narrow_cloth(1, "2,{each(0..6) * 4 + 3},1/8x1/8"), 1)
  expect stack.strips == 1 and stack.places == [PilePlace { strip: 0, triangle: 1 }]
}

test "a strip is added for a lost pile, and the longer layers decide what's lost" {
  stack = Stack(narrow_cloth(2, "2,7,1/8x1/8"), 2)
  expect stack.strips == 2
  expect stack.places == [PilePlace { strip: 0, triangle: 0 }, PilePlace { strip: 0, triangle: 1 }]
}

test "the fewest strips are found, though more would give fewer piles" {
  setup = narrow_cloth(4, "0,48,8x9000")
  expect Stack(setup, 4).strips == 2
  expect need(setup, 4) == :yards(Yards { length: 11 * yard / 8 })

  short = Stack(setup, 5)
  expect short.strips == 2 and short.piles() == 4
  expect need(setup, 5) == :more_than_longest
}

test "the yards to buy allow for a flaw past the cloth's end" {
  expect need(narrow_cloth(1, "0,40,8x1"), 4) == :yards(Yards { length: 2 * yard })
}

data Order { cloth: Cloth, height: Extent, seam: Length, wanted: Count }

fn Order.setup(self) -> Setup { strips_of(@cloth, @height) }

// Lengths in eighths make exact fits common, and finer ones try the rounding.
fn draw_order(seed: u32, flaw_count: Size = 0) -> Order {
  var rng = random.new(seed)
  step = if rng.below(2) == 0 { inch / 8 } else { 1 }
  height = rng.between(1, 12 * inch).round_up(step)
  cloth = Cloth {
    width: rng.between(1, 20 * inch).round_up(step),
    length: rng.between(1, 4 * yard).round_up(step),
    repeat: Repeat { width: rng.between(1, 12 * inch), height, drop: rng.below(height) },
  }

  seam = rng.below(inch / 2)
  cut = (3 * seam + rng.between(2_166, 4 * inch)).round_up(step)
  wanted = rng.between(1, 40)
  flaws = List.filled_by(flaw_count, _ => draw_flaw(edit rng, step))
  Order { cloth: Cloth { ..cloth, flaws }, height: cut, seam, wanted }
}

// Specks, creases and patches, which may be off the cloth.
fn draw_flaw(edit rng: random.Rng, step: Int) -> Flaw {
  Flaw {
    across: rng.below(16 * inch).round_up(step),
    down: rng.below(3 * yard).round_up(step),
    width: rng.between(1, [1, 2 * inch, 20 * inch][rng.below(3)]).round_up(step),
    length: rng.between(1, [1, 2 * inch, 20 * inch][rng.below(3)]).round_up(step),
  }
}

fn model_layer_ends(order: Order, strips: Int) -> List<Int> {
  var layer = 0
  while layer < strips * order.height { layer += order.cloth.repeat.height }
  [layer, 2 * layer, 3 * layer, 4 * layer, 5 * layer, 5 * layer + strips * order.height]
}

// A cut's middle and its half side are each rounded down.
fn model_cut(top: Int, height: Int, triangle: Int) -> Triangle {
  half_side = F64(height) / F64(3).sqrt()
  reach = half_side.floor().to_int() else panic("it's finite")
  middle = (F64(triangle + 1) * half_side).floor().to_int() else panic("it's finite")
  (point, way) = if triangle % 2 == 0 { (top, 1) } else { (top + height, -1) }
  base = point + way * height
  Triangle {
    tip: Point { x: middle, y: point },
    second: Point { x: middle + way * reach, y: base },
    third: Point { x: middle - way * reach, y: base },
  }
}

// Cuts one triangle at a time, as a quilter would, and throws away each pile with a flaw in it.
fn model_places(order: Order, strips: Int) -> List<PilePlace> {
  side = F64(order.height) / F64(0.75).sqrt()
  tops = [0] + model_layer_ends(order, strips)[..5]
  var places = List<PilePlace>()
  for strip in 0..strips {
    var triangle = 0
    while places.size < order.wanted
        and F64(triangle) * side / 2.0 + side <= F64(order.cloth.width) {
      cuts = tops.map(top => model_cut(top + strip * order.height, order.height, triangle))
      if cuts.all(cut => order.cloth.flaws.all(each => each.spares(cut))) {
        places.push(PilePlace { strip, triangle })
      }

      triangle += 1
    }
  }

  places
}

// Cuts every number of strips that fits, and takes the first that gives the most piles.
fn model_strips(order: Order) -> Int {
  var piles = List<Int>()
  while model_layer_ends(order, piles.size)[5] <= order.cloth.length {
    piles.push(model_places(order, piles.size).size)
  }

  piles.find_where(count => count == piles.max()) else panic("no strips at all always fit")
}

test "a stack has the layers, strips and piles that the model cuts" (seed: u32) {
  order = draw_order(seed, flaw_count: each(0, 1, 5))
  (stack, strips) = (Stack(order.setup(), order.wanted), model_strips(order))
  expect stack.strips == strips and stack.places == model_places(order, strips)
  expect List.filled_by(6, layer => stack.layer_end(layer)) == model_layer_ends(order, stack.strips)
}

test "every number of strips is soon tried, on the largest cloth that's nearly all flaw" {
  cloth = Cloth { ..narrow_cloth(250, "0,48,9000x9000").cloth, width: longest }
  expect Stack(strips_of(cloth, 4 * inch), Int.max_value()).strips == 2
}

test "a flawed stack's piles pass the layout's check with any corners" (seed: u32) {
  order = draw_order(seed, flaw_count: 5)
  stack = Stack(order.setup(), order.wanted)
  var layout = Layout(order.cloth), rng = random.new(seed)
  for index in 0..stack.piles() {
    expect layout.add(stack.cut_pile(index, order.seam).choices()[rng.below(3)])
  }
}

test "piles start at the left edge, share knife lines, and fit with any corners" (seed: u32) {
  order = draw_order(seed)
  stack = Stack(order.setup(), order.wanted)
  var layout = Layout(order.cloth), rng = random.new(seed)
  for index in 0..stack.piles() {
    pile = stack.cut_pile(index, order.seam)
    expect layout.add(pile.choices()[rng.below(3)])

    (cut, triangle) = (pile.cuts[0], stack.places[index].triangle)
    expect (cut.tip.y < cut.second.y) == (triangle % 2 == 0)
    if triangle == 0 {
      expect cut.bounds().left == 0
    } else {
      before = stack.cut_pile(index - 1, order.seam).cuts[0].corners()
      expect cut.corners().count(a => before.any(b => a.y == b.y and 0 <= a.x - b.x <= 1)) == 2
    }
  }
}

fn Order.piles_from(self, length: Int) -> Int {
  if length == 0 {
    0
  } else {
    Stack(strips_of(Cloth { ..@cloth, length }, @height), @wanted).piles()
  }
}

test "the yards to buy are enough, and an eighth less isn't" (seed: u32) {
  order = Order { ..draw_order(seed, flaw_count: each(0, 5)), wanted: each(1, 12, 3_000) }
  if order.setup().is_too_narrow() {
    expect order.piles_from(longest) == 0
    return
  }

  match need(order.setup(), order.wanted) {
    :yards(yards) => {
      expect yards.length % 45_000 == 0
      expect order.piles_from(yards.length) == order.wanted
      expect order.piles_from(yards.length - 45_000) < order.wanted
    }
    :more_than_longest => expect 0 < order.piles_from(longest) < order.wanted
  }
}
