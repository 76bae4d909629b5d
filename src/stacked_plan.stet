// Plans a stack, in which every pile is sewn with its best corner in the middle.
import parallel
import ./knife_lines { Setup }
import ./layout { Block, Cloth, Count, Layout }
import ./length { Extent, Length }
import ./plan { Plan, Scores }
import ./print { Print }
import ./rosette { Rosette, swatch_for }
import ./stack { Stack, any_corner_keeps_pile }
import ./swatch { Swatch }
import ./wedge { Template }

// Equal merits can differ by a rounding, if their terms were added up in different orders.
const tie_tolerance = 1e-9

pub data Request { strip_height: Extent, seam: Length, blocks: Count }

pub fn make(print: Print, cloth: Cloth, request: Request) -> Plan {
  spec setup = Setup { cloth, strip_height: request.strip_height }

  require cloth.repeat == print.repeat

  claim result.layout.cloth == cloth
  claim result.template.size == :height(request.strip_height)
  claim result.template.seam == request.seam
  claim every block in result.layout.blocks { block.wedge.template == result.template }

  // It cuts just the stack that was asked for. A caller's proof needs to know that there is one.
  claim Stack(setup, request.blocks) returns _
  claim result.stack is some(cut)
    and cut == Stack(setup, request.blocks)
    and result.layout.blocks.size == cut.piles()
    and every pile, block in result.layout.blocks { cut.has_pile(pile, block) }

  Request { strip_height, seam, blocks } = request
  stack = Stack(Setup { cloth, strip_height }, blocks)
  template = Template { size: :height(strip_height), seam }
  var layout = Layout(cloth), scores = List<Scores>(), sewn = List<Rosette>()
  for pile, choices in judge_piles(print, stack, seam) {
    invariant layout.blocks.size == pile

    rivals = choices.map(choice => scores_beside(sewn, choice.rosette))
    best = first_of_the_best(rivals)
    if not layout.add(choices[best].block) {
      panic("a stack has cuts that break the layout's rules")
    }

    scores.push(rivals[best])
    sewn.push(choices[best].rosette)
  }

  Plan { layout, template, scores, dropped: 0, stack }
}

// One way to sew a pile, and the rosette that it makes.
data Choice { block: Block, rosette: Rosette }

// Returns each pile's three choices. A rosette doesn't depend on the blocks before it, so they're
// all made at once, on every core.
fn judge_piles(print: Print, stack: Stack, seam: Length) -> List<List<Choice>> {
  claim result.size == stack.piles()
  claim every pile, choices in result {
    every choice in choices { is_cut_from(stack, pile, seam, choice.block) }
  }

  swatch = swatch_for(print, 3 * stack.piles())
  parallel.filled_by(stack.piles(), pile => judge_corners(swatch, stack, pile, seam))
}

fn judge_corners(swatch: Swatch, stack: Stack, pile: Size, seam: Length) -> List<Choice> {
  claim every choice in result { is_cut_from(stack, pile, seam, choice.block) }

  cuts = stack.cut_pile(pile, seam)
  blocks = cuts.choices()
  prove every block in blocks { stack.has_pile(pile, block) } by {
    any_corner_keeps_pile(stack, pile, cuts, block)
  }

  blocks.map(block => Choice { block, rosette: Rosette(swatch, block.piece(0)) })
}

spec fn is_cut_from(stack: Stack, pile: Size, seam: Length, block: Block) -> Bool {
  template = block.wedge.template
  stack.has_pile(pile, block)
    and template.size == :height(stack.setup.strip_height)
    and template.seam == seam
}

fn scores_beside(sewn: [Rosette], rosette: Rosette) -> Scores {
  var novelty = 1.0
  for other in sewn { novelty = min(novelty, rosette.difference(other)) }
  Scores { contrast: rosette.contrast, variety: rosette.variety, novelty }
}

fn first_of_the_best(rivals: [Scores]) -> Size {
  var best = 0
  for index, rival in rivals {
    if rival.merit() > rivals[best].merit() * (1.0 + tie_tolerance) { best = index }
  }

  best
}
