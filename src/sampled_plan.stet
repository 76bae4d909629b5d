// Plans a sampled run, in which the best of the sampled rosettes is cut next.
import parallel
import random
import ./copies
import ./geometry { Point }
import ./layout { Cloth, Count, Layout }
import ./length
import ./plan { Plan, Scores }
import ./print { Print }
import ./rosette { Rosette, swatch_for }
import ./wedge { Template, Wedge }

pub type AngleStep = Int where 1 <= it <= 360

// The samples are all held in memory at once.
pub type SampleCount = Int where 1 <= it <= 1_000_000

// Tips are placed on eighths of an inch in the repeat, so that a ruler can find them.
const position_step = length.inch / 8

// A rosette that differs less than this from an earlier block would pass for that block.
const min_novelty = 0.02

pub data Request {
  template: Template,
  blocks: Count,
  samples: SampleCount,
  angle_step: AngleStep,
  seed: Int,
}

pub spec fn Request.allows(self, wedge: Wedge) -> Bool {
  wedge.template == @template and wedge.angle % @angle_step == 0
}

data Candidate { wedge: Wedge, position: Point, rosette: Rosette, novelty: F64 = 1.0 }

fn Candidate.scores(self) -> Scores {
  Scores { contrast: @rosette.contrast, variety: @rosette.variety, novelty: @novelty }
}

pub fn make(print: Print, cloth: Cloth, request: Request) -> Plan {
  require cloth.repeat == print.repeat

  // A layout's rules speak of its own cloth and wedges, so those have to be the ones asked for.
  claim result.layout.cloth == cloth
  claim result.template == request.template and result.stack is none
  claim every block in result.layout.blocks { request.allows(block.wedge) }
  claim result.layout.blocks.size <= request.blocks

  var layout = Layout(cloth), scores = List<Scores>(), dropped = 0
  var waiting = sample(print, request)
  put_best_last(edit waiting)
  while layout.blocks.size < request.blocks {
    invariant every candidate in waiting { request.allows(candidate.wedge) }

    best = waiting.pop() else break
    block = copies.find_block(layout, best.wedge, best.position) else {
      dropped += 1
      continue
    }

    if not layout.add(block) { panic("the search found cuts that break the layout's rules") }
    scores.push(best.scores())
    discount_likeness(edit waiting, best.rosette)
    put_best_last(edit waiting)
  }

  Plan { layout, template: request.template, scores, dropped }
}

// No two samples are the same. If the print has too few positions and angles, this takes them all.
fn sample(print: Print, request: Request) -> List<Candidate> {
  claim every candidate in result { request.allows(candidate.wedge) }

  angles = Int(360).ceil_div(request.angle_step)
  columns = print.repeat.width.ceil_div(position_step)
  rows = print.repeat.height.ceil_div(position_step)
  var rng = random.new(request.seed), samples = Set<(Int, Point)>()
  while samples.size < min(request.samples, angles * columns * rows) {
    invariant every taken in samples { taken.0 % request.angle_step == 0 }

    angle = rng.below(angles) * request.angle_step
    position = Point { x: rng.below(columns) * position_step, y: rng.below(rows) * position_step }
    _ = samples.add((angle, position))
  }

  swatch = swatch_for(print, samples.size)
  parallel.map(samples.keys(), ((angle, position)) => {
    wedge = Wedge(request.template, angle)
    Candidate { wedge, position, rosette: Rosette(swatch, wedge.finished.moved(position)) }
  })
}

fn put_best_last(edit candidates: List<Candidate>) {
  candidates.sort_by(candidate => candidate.scores().merit())
}

fn discount_likeness(edit candidates: List<Candidate>, chosen: Rosette) {
  for edit candidate in candidates {
    candidate.novelty = min(candidate.novelty, candidate.rosette.difference(chosen))
  }

  candidates.retain(candidate => candidate.novelty >= min_novelty)
}
