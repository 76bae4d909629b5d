import vectors { Vec2, vec2 }
import ./flaw { Flaw }
import ./geometry { Triangle }
import ./length { Extent, inch, yard }
import ./plan_helpers { night_garden, product, rosette_of, scores_after }
import ./print_file

const usual = Request {
  template: Template { size: :side(4 * inch), seam: inch / 4 },
  blocks: 4,
  samples: 60,
  angle_step: 5,
  seed: 1,
}

fn cloth_of(print: Print, length: Extent, flaws: List<Flaw> = []) -> Cloth {
  Cloth { width: 42 * inch, length, repeat: print.repeat, flaws }
}

test "with cloth to spare, each block is the best sample, given those before it" {
  print = print_file.parse(night_garden)
  plan = make(print, cloth_of(print, 10 * yard), usual)
  expect plan.layout.blocks.size == 4 and plan.dropped == 0

  samples = sample(print, usual).map(candidate => candidate.rosette)
  var earlier = List<Rosette>()
  for index, block in plan.layout.blocks {
    sewn = rosette_of(print, block.wedge.finished.moved(block.cuts[5].tip))
    expect plan.scores[index] == scores_after(earlier, sewn)
    expect samples.all(other => scores_after(earlier, other).merit() <= plan.scores[index].merit())
    earlier.push(sewn)
  }
}

test "a rosette that the cloth can't supply is dropped, and later ones are still tried" {
  print = print_file.parse(night_garden)
  plan = make(print, cloth_of(print, 27 * inch), Request { ..usual, blocks: 3 })
  expect plan.layout.blocks.size == 3 and plan.dropped > 0
}

// Follows README.md: the highest product goes next, and a look-alike never gets a turn.
fn model_plan(print: Print, cloth: Cloth, request: Request) -> Plan {
  var layout = Layout(cloth)
  var sewn = List<Rosette>(), scores = List<Scores>(), dropped = 0

  // Of two that tie, the later sample goes first.
  var untried = sample(print, request).reversed()
  loop {
    index = untried.find_max_by(other => product(scores_after(sewn, other.rosette))) else break
    best = untried.remove(index)
    scored = scores_after(sewn, best.rosette)
    if scored.novelty < 0.02 { continue }
    if copies.find_block(layout, best.wedge, best.position) is some(block) {
      expect layout.add(block)
      sewn.push(best.rosette)
      scores.push(scored)
    } else {
      dropped += 1
    }
  }

  Plan { layout, template: request.template, scores, dropped }
}

test "as the cloth runs out, each sample is cut, dropped or passed over as the model says" {
  print = print_file.parse(each(night_garden, "repeat 5x7\ncircle red at 1,1 radius 1/3"))
  request = Request { ..usual, blocks: 100, samples: 40, seed: each(1..4) }
  cloth = cloth_of(print, yard)
  (plan, model) = (make(print, cloth, request), model_plan(print, cloth, request))
  expect plan == model
  expect plan.dropped > 0 and plan.layout.blocks.size > 1
}

test "with cloth to spare, flaws move the cuts and leave the same rosettes" {
  print = print_file.parse(night_garden)
  flaws = [Flaw.read("0,0,30x40") else panic("this is a flaw")]
  sound = make(print, cloth_of(print, 10 * yard), usual)
  flawed = make(print, cloth_of(print, 10 * yard, flaws), usual)
  expect flawed.scores == sound.scores and flawed.layout.cuts() != sound.layout.cuts()
  expect flawed.layout.blocks.map(each => each.wedge) == sound.layout.blocks.map(each => each.wedge)
}

test "a rosette that a flaw leaves short is dropped, as the model says" {
  print = print_file.parse(night_garden)
  flaws = [Flaw.read("0,20,42x1/32") else panic("this is a flaw")]
  request = Request { ..usual, blocks: 100, samples: 40 }
  plan = make(print, cloth_of(print, yard, flaws), request)
  expect plan == model_plan(print, cloth_of(print, yard, flaws), request)
  expect plan.dropped > make(print, cloth_of(print, yard), request).dropped
}

test "five repeats can't supply any rosette" {
  print = print_file.parse(night_garden)
  plan = make(print, Cloth { ..cloth_of(print, 60 * inch), width: 12 * inch }, usual)
  expect plan.layout.blocks.is_empty() and plan.dropped == usual.samples
}

// An inch has eight positions each way, and there's one angle.
test "a small repeat's 64 rosettes are each dropped once" {
  print = print_file.parse("repeat 1x1")
  request = Request { ..usual, samples: 100, angle_step: 360 }
  expect make(print, cloth_of(print, inch), request).dropped == 64
}

test "plain cloth makes one block, since any other would look the same" {
  print = print_file.parse("repeat 6x6")
  expect make(print, cloth_of(print, 2 * yard), usual).layout.blocks.size == 1
}

test "angles are multiples of the step, all the way around" {
  samples = sample(print_file.parse("repeat 6x6"), Request { ..usual, angle_step: 100 })
  expect Set.of(samples.map(each => Int(each.wedge.angle))) == Set.of([0, 100, 200, 300])
}

test "tips are sampled on every eighth of an inch, all over the repeat" {
  samples = sample(print_file.parse("repeat 1/2x0.3"), usual)
  expect Set.of(samples.map(each => Int(each.position.x))) == Set.of([0, 1_250, 2_500, 3_750])
  expect Set.of(samples.map(each => Int(each.position.y))) == Set.of([0, 1_250, 2_500])
}

test "as many different rosettes are sampled as were asked for, or all there are" (seed: u32) {
  var rng = random.new(seed)
  print = print_file.parse("repeat {rng.between(1, 9)}/16x{rng.between(1, 9)}/16")
  request = Request { ..usual, samples: rng.between(1, 40), angle_step: rng.between(45, 360), seed }

  var possible = Set<(Int, Point)>()
  for angle in 0..360 by request.angle_step {
    for x in 0..print.repeat.width by inch / 8 {
      for y in 0..print.repeat.height by inch / 8 { possible.add((angle, Point { x, y })) }
    }
  }

  sampled = sample(print, request).map(each => (Int(each.wedge.angle), each.position))
  expect Set.of(sampled).size == sampled.size and possible.has_all(Set.of(sampled))
  expect sampled.size == min(request.samples, possible.size)
}

fn outline(cut: Triangle) -> List<Vec2<F64>> {
  cut.corners().map(corner => vec2(length.to_inches(corner.x), length.to_inches(corner.y)))
}

// Trims one cut to each edge of the other and measures what's left, without the program's own test.
fn shared_area(a: Triangle, b: Triangle) -> F64 {
  var piece = outline(a)
  blade = outline(b)
  for side in 0..3 {
    edge = blade[(side + 1) % 3] - blade[side]
    var kept = List<Vec2<F64>>()
    for index, from in piece {
      to = piece[(index + 1) % piece.size]
      (start, end) = (edge.cross(from - blade[side]), edge.cross(to - blade[side]))
      if start > 0.0 { kept.push(from) }
      if (start > 0.0) != (end > 0.0) { kept.push(from.mix(to, start / (start - end))) }
    }

    piece = kept
  }

  var area = 0.0
  for index, corner in piece { area += corner.cross(piece[(index + 1) % piece.size]) / 2.0 }
  area
}

test "on any cloth, a block's cuts match, and no two share any area" (seed: u32) {
  var rng = random.new(seed)
  height = rng.between(1, 9)
  print = print_file.parse("""
    repeat {rng.between(8, 72)}/8x{height} drop {rng.below(3 * height)}/3
    circle red at 0,0 radius 0.4
    leaf navy at 2,2 size 3x1/2 turn 30
    """)

  template = Template { size: :side(rng.between(inch, 5 * inch)), seam: rng.below(inch / 2) }
  request = Request { ..usual, template, blocks: 8, samples: 8, seed }
  layout = make(print, cloth_of(print, rng.between(yard, 2 * yard)), request).layout
  expect not layout.blocks.is_empty()

  swatch = swatch_for(print, 1)
  for block in layout.blocks {
    offset = Point { x: rng.between(-inch, inch), y: rng.between(-inch, inch) }
    expect Set.of(block.cuts.map(cut => swatch.ink_at(outline(cut.moved(offset))[2]))).size == 1
  }

  cuts = layout.cuts()
  for i, a in cuts {
    for j in 0..=i { expect (shared_area(a, cuts[j]) > 1e-9) == (i == j) }
  }
}
