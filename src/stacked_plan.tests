import random
import ./length { inch, yard }
import ./plan_helpers { night_garden, product, rosette_of, scores_after }
import ./print_file
import ./wedge

fn plan_for(print: Print, blocks: Count) -> Plan {
  cloth = Cloth { width: 12 * inch, length: 4 * yard, repeat: print.repeat }
  make(print, cloth, Request { strip_height: 4 * inch, seam: inch / 4, blocks })
}

fn tip_corners(plan: Plan) -> List<wedge.TipCorner> {
  plan.layout.blocks.map(block => block.wedge.tip_corner())
}

test "each pile gets its best corner, given the corners that were chosen before it" {
  print = print_file.parse(night_garden)
  plan = plan_for(print, 16)
  expect Set.of(tip_corners(plan)).size == 4

  var earlier = List<Rosette>()
  for index, block in plan.layout.blocks {
    piece = block.piece(5)
    expect plan.scores[index] == scores_after(earlier, rosette_of(print, piece))
    for other in [piece.with_next_tip(), piece.with_next_tip().with_next_tip()] {
      expect product(scores_after(earlier, rosette_of(print, other))) <= product(plan.scores[index])
    }

    earlier.push(rosette_of(print, piece))
  }
}

test "a stack keeps its look-alikes, and a three-way tie goes to the top or the bottom" {
  plan = plan_for(print_file.parse("repeat 6x6"), 5)
  expect tip_corners(plan) == [:top, :bottom, :top, :bottom, :top]
}

test "on level stripes the left and right corners tie, so the right is never chosen" (seed: u32) {
  var rng = random.new(seed), text = "repeat 2x5\n"
  for color in ["red", "navy", "gold", "teal", "black", "pink", "olive", "plum"] {
    text.add("rectangle {color} at 1,{rng.below(80)}/16 size 3x{rng.between(1, 8)}/16\n")
  }

  expect not tip_corners(plan_for(print_file.parse(text), 6)).has(:right)
}
