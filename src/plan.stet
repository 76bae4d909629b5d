// Chooses the blocks to cut, one at a time: the best of the sampled rosettes, or the best corner of
// each pile in a stack.
import parallel
import random
import ./copies
import ./flaw { Flaw }
import ./geometry { Point }
import ./layout { Cloth, Count, Layout }
import ./length { Extent, Length }
import ./print { Print }
import ./rosette { Rosette, swatch_for }
import ./stack { Stack, any_corner_keeps_pile }
import ./wedge { Template, Wedge }

pub type AngleStep = Int where 1 <= it <= 360

// The samples are all held in memory at once.
pub type SampleCount = Int where 1 <= it <= 1_000_000

// Tips are placed on eighths of an inch in the repeat, so that a ruler can find them.
const position_step = length.inch / 8

// A rosette that differs less than this from an earlier block would pass for that block.
const min_novelty = 0.02

// Equal merits can differ by a rounding, if their terms were added up in different orders.
const tie_tolerance = 1e-9

pub data Request {
  width: Extent,
  length: Extent,
  template: Template,
  blocks: Count,
  samples: SampleCount,
  angle_step: AngleStep,
  seed: Int,
  flaws: List<Flaw> = [],
}

pub spec fn Request.allows(self, wedge: Wedge) -> Bool {
  wedge.template == @template and wedge.angle % @angle_step == 0
}

// Novelty is how much a rosette differs from the most similar of the blocks before it.
pub data Scores { contrast: F64, variety: F64, novelty: F64 }

fn Scores.merit(self) -> F64 { @contrast * @variety * @novelty }

pub data Plan {
  layout: Layout,
  template: Template,
  scores: List<Scores>,  // There's one for each of the layout's blocks.
  dropped: Size,  // How many rosettes the remaining cloth couldn't supply when their turn came.
  stack: Stack? = none,  // If there is one, the layout's blocks are its piles, in order.
} where scores.size == layout.blocks.size

data Candidate { wedge: Wedge, position: Point, rosette: Rosette, novelty: F64 = 1.0 }

fn Candidate.scores(self) -> Scores {
  Scores { contrast: @rosette.contrast, variety: @rosette.variety, novelty: @novelty }
}

pub fn make(print: Print, request: Request) -> Plan {
  // A layout's rules speak of its own cloth and wedges, so those have to be the ones asked for.
  spec cloth = result.layout.cloth
  claim cloth.width == request.width and cloth.length == request.length
  claim cloth.repeat == print.repeat and cloth.flaws == request.flaws
  claim result.template == request.template and result.stack is none
  claim every block in result.layout.blocks { request.allows(block.wedge) }
  claim result.layout.blocks.size <= request.blocks

  Request { width, length, flaws, .. } = request
  var layout = Layout(Cloth { width, length, repeat: print.repeat, flaws })
  var scores = List<Scores>(), dropped = 0
  var waiting = sample(print, request)
  put_best_last(edit waiting)
  while layout.blocks.size < request.blocks {
    invariant every candidate in waiting { request.allows(candidate.wedge) }

    best = waiting.pop() else break
    block = copies.find_block(layout, best.wedge, best.position) else {
      dropped += 1
      continue
    }

    if not layout.add(block) { panic("the search found cuts that break the layout's rules") }
    scores.push(best.scores())
    discount_likeness(edit waiting, best.rosette)
    put_best_last(edit waiting)
  }

  Plan { layout, template: request.template, scores, dropped }
}

// No two samples are the same. If the print has too few positions and angles, this takes them all.
fn sample(print: Print, request: Request) -> List<Candidate> {
  claim every candidate in result { request.allows(candidate.wedge) }

  angles = Int(360).ceil_div(request.angle_step)
  columns = print.repeat.width.ceil_div(position_step)
  rows = print.repeat.height.ceil_div(position_step)
  var rng = random.new(request.seed), samples = Set<(Int, Point)>()
  while samples.size < min(request.samples, angles * columns * rows) {
    invariant every taken in samples { taken.0 % request.angle_step == 0 }

    angle = rng.below(angles) * request.angle_step
    position = Point { x: rng.below(columns) * position_step, y: rng.below(rows) * position_step }
    _ = samples.add((angle, position))
  }

  swatch = swatch_for(print, samples.size)
  parallel.map(samples.keys(), ((angle, position)) => {
    wedge = Wedge(request.template, angle)
    Candidate { wedge, position, rosette: Rosette(swatch, wedge.finished.moved(position)) }
  })
}

fn put_best_last(edit candidates: List<Candidate>) {
  candidates.sort_by(candidate => candidate.scores().merit())
}

fn discount_likeness(edit candidates: List<Candidate>, chosen: Rosette) {
  for edit candidate in candidates {
    candidate.novelty = min(candidate.novelty, candidate.rosette.difference(chosen))
  }

  candidates.retain(candidate => candidate.novelty >= min_novelty)
}

pub fn cut_stack(print: Print, stack: Stack, seam: Length) -> Plan {
  claim result.layout.cloth == stack.setup.cloth and result.layout.blocks.size == stack.piles()
  claim result.template.size == :height(stack.setup.strip_height) and result.template.seam == seam
  claim every block in result.layout.blocks { block.wedge.template == result.template }
  claim result.stack == stack
  claim every pile, block in result.layout.blocks { stack.has_pile(pile, block) }

  template = Template { size: :height(stack.setup.strip_height), seam }
  judged = judge_corners(print, stack, seam)
  var layout = Layout(stack.setup.cloth), scores = List<Scores>(), sewn = List<Rosette>()
  for pile in 0..stack.piles() {
    invariant layout.blocks.size == pile
    invariant every block in layout.blocks { block.wedge.template == template }

    cuts = stack.cut_pile(pile, seam)
    rosettes = judged[pile]
    rivals = rosettes.map(rosette => scores_beside(sewn, rosette))
    best = first_of_the_best(rivals)
    chosen = cuts.choices()[best]
    proof any_corner_keeps_pile(stack, pile, cuts, chosen)

    if not layout.add(chosen) { panic("a stack has cuts that break the layout's rules") }
    scores.push(rivals[best])
    sewn.push(rosettes[best])
  }

  Plan { layout, template, scores, dropped: 0, stack }
}

// Returns the rosettes of each pile's three choices.
fn judge_corners(print: Print, stack: Stack, seam: Length) -> List<List<Rosette>> {
  swatch = swatch_for(print, 3 * stack.piles())
  parallel.filled_by(stack.piles(), pile => {
    stack.cut_pile(pile, seam).choices().map(block => Rosette(swatch, block.piece(0)))
  })
}

fn scores_beside(sewn: [Rosette], rosette: Rosette) -> Scores {
  var novelty = 1.0
  for other in sewn { novelty = min(novelty, rosette.difference(other)) }
  Scores { contrast: rosette.contrast, variety: rosette.variety, novelty }
}

fn first_of_the_best(rivals: [Scores]) -> Size {
  var best = 0
  for index, rival in rivals {
    if rival.merit() > rivals[best].merit() * (1.0 + tie_tolerance) { best = index }
  }

  best
}
