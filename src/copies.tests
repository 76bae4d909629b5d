import random
import ./length { inch }
import ./repeat { Repeat }
import ./wedge { Template }

const small = Wedge(Template { size: :side(2 * inch), seam: inch / 4 }, 0)

fn at(x: Int, y: Int) -> Point { Point { x: x * inch, y: y * inch } }

fn layout_of(length: Extent, drop: Int = 0) -> Layout {
  repeat = Repeat { width: 6 * inch, height: 6 * inch, drop }
  Layout(Cloth { width: 18 * inch, length, repeat })
}

fn tips(block: Block?) -> List<Point>? { (try block).cuts.map(cut => cut.tip) }

test "the six copies nearest the top are taken" {
  expect tips(find_block(layout_of(36 * inch), small, at(2, 1)))
    == [at(2, 1), at(8, 1), at(14, 1), at(2, 7), at(8, 7), at(14, 7)]
}

test "copies follow a half drop" {
  expect tips(find_block(layout_of(36 * inch, drop: 3 * inch), small, at(2, 4)))
    == [at(2, 4), at(8, 1), at(14, 4), at(2, 10), at(8, 7), at(14, 10)]
}

test "a copy with a flaw in it gives way to the next, and the flaw doesn't repeat" {
  flaws = [Flaw { across: 8 * inch, down: 2 * inch, width: 1, length: 1 }]
  expect tips(find_block(Layout(Cloth { ..layout_of(36 * inch).cloth, flaws }), small, at(2, 1)))
    == [at(2, 1), at(14, 1), at(2, 7), at(8, 7), at(14, 7), at(2, 13)]
}

test "a block needs cloth up to the last thread of its seam allowance" {
  needed = 7 * inch + small.cut.bounds().bottom
  expect find_block(layout_of(needed), small, at(2, 1)) is not none
  expect find_block(layout_of(needed - 1), small, at(2, 1)) is none
}

// The cut is 4.215 inches tall and points down, so only one row of its copies is on this strip.
test "a strip of quarter-inch gingham supplies the six copies that it holds" {
  repeat = Repeat { width: inch / 4, height: inch / 4 }
  layout = Layout(Cloth { width: 42 * inch, length: 45_000, repeat })
  wedge = Wedge(Template { size: :side(4 * inch), seam: inch / 4 }, 180)
  expect tips(find_block(layout, wedge, Point { x: 0, y: inch / 8 }))
    == List.filled_by(6, index => Point { x: 25_000 + 5 * inch * index, y: 43_750 })
}

// The model tries a tip at every whole inch of the cloth, and then every set of those that fit.
fn model_free_cuts(layout: Layout, wedge: Wedge, position: Point) -> List<Triangle> {
  var free = List<Triangle>()
  for y in 0..=layout.cloth.length by inch {
    for x in 0..=layout.cloth.width by inch {
      if layout.cloth.repeat.position(Point { x, y }) != position { continue }
      cut = wedge.cut.moved(Point { x, y })
      if layout.cloth.flaws.any(each => not each.spares(cut)) { continue }
      if layout.cloth.holds(cut) and layout.cuts().all(other => are_apart(cut, other)) {
        free.push(cut)
      }
    }
  }

  free
}

fn model_can_supply(cuts: [Triangle], count: Int) -> Bool {
  if count == 0 { return true }
  if cuts.size < count { return false }
  model_can_supply(cuts[1..].filter(cut => are_apart(cut, cuts[0])), count - 1)
    or model_can_supply(cuts[1..], count)
}

// Its edges are on whole inches, as the tips are, so that cuts often touch it.
fn draw_flaw(edit rng: random.Rng) -> Flaw {
  Flaw {
    across: rng.below(22) * inch,
    down: rng.below(22) * inch,
    width: max(rng.below(8) * inch, 1),
    length: max(rng.below(16) * inch, 1),
  }
}

test "a block is found exactly when the remaining cloth can supply six" (seed: u32) {
  var rng = random.new(seed)
  height = rng.between(2, 7)
  repeat = Repeat {
    width: rng.between(2, 7) * inch,
    height: height * inch,
    drop: rng.below(height) * inch,
  }

  cloth = Cloth { width: rng.between(8, 22) * inch, length: rng.between(8, 22) * inch, repeat }
  flaws = List.filled_by(each(0, 1, 4), _ => draw_flaw(edit rng))
  var layout = Layout(Cloth { ..cloth, flaws })
  for _ in 0..8 {
    wedge =
      Wedge(Template { size: :side(rng.between(inch, 5 * inch)), seam: inch / 4 }, rng.below(360))
    position = at(rng.below(repeat.width / inch), rng.below(height))
    found = find_block(layout, wedge, position)
    expect (found is not none) == model_can_supply(model_free_cuts(layout, wedge, position), 6)
    if found is some(block) {
      expect block.cuts.all(cut => repeat.position(cut.tip) == position)
      expect layout.add(block)
    }
  }
}

// Returns six copies that don't overlap, each from the highest free repeat in a random column.
fn scattered_tips(edit rng: random.Rng, repeat: Repeat, shape: Triangle) -> List<Point> {
  var placed = List<Point>()
  for _ in 0..6 {
    column = rng.below(6 * inch / repeat.width)
    var tip = Point { x: column * repeat.width, y: column * repeat.drop % repeat.height }
    while not placed.all(other => are_apart(shape.moved(tip), shape.moved(other))) {
      tip.y += repeat.height
    }

    placed.push(tip)
  }

  placed
}

// The cut spans from 2 to 127 repeats each way.
test "six copies are found on cloth that was trimmed to just hold six" (seed: u32) {
  var rng = random.new(seed)
  wedge = Wedge(small.template, rng.below(360))
  reach = wedge.cut.bounds()
  width = (reach.right - reach.left).ceil_div(rng.between(2, 127))
  height = (reach.bottom - reach.top).ceil_div(rng.between(2, 127))
  repeat = Repeat { width, height, drop: rng.below(height) }

  cuts = scattered_tips(edit rng, repeat, wedge.cut).map(tip => wedge.cut.moved(tip))
  xs = cuts.flat_map(cut => cut.corners().map(corner => corner.x)).sorted()
  ys = cuts.flat_map(cut => cut.corners().map(corner => corner.y)).sorted()
  cloth = Cloth { width: xs[xs.size - 1] - xs[0], length: ys[ys.size - 1] - ys[0], repeat }
  position = repeat.position(cuts[0].tip.moved(Point { x: -xs[0], y: -ys[0] }))

  var layout = Layout(cloth)
  expect find_block(layout, wedge, position) is some(block) and layout.add(block)
}

test "on a fine print, the copies that are tried still follow the drop" (seed: u32) {
  var rng = random.new(seed)
  coarsest = each(inch / 8, inch / 64)
  height = rng.between(1, coarsest)
  repeat = Repeat { width: rng.between(1, coarsest), height, drop: rng.below(height) }
  var layout = Layout(Cloth { width: 18 * inch, length: 36 * inch, repeat })
  for _ in 0..3 {
    position = Point { x: rng.below(repeat.width), y: rng.below(height) }
    found = find_block(layout, Wedge(small.template, rng.below(360)), position)
    block = found else panic("this cloth has room for three blocks")
    expect block.cuts.all(cut => repeat.position(cut.tip) == position)
    expect layout.add(block)
  }
}

// Six fit in 8 inches if they're staggered. In 6, each quarter of the tips' room holds only one.
test "the finest repeat is searched quickly, whether or not six fit" {
  (width, fits) = each((42 * inch, true), (8 * inch, true), (6 * inch, false))
  var layout = Layout(Cloth { width, length: 6 * inch, repeat: Repeat { width: 1, height: 1 } })
  found = find_block(layout, small, geometry.origin)
  expect (found is not none) == fits
  if found is some(block) { expect layout.add(block) }
}
