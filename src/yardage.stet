// Works out how much cloth a quilter would have to buy for a stack to give all of her blocks.
part proofs/fewest_strips

import ./knife_lines { Setup, Strips }
import ./layout { Cloth, Count }
import ./length { Extent, Yards }
import ./piles { best_strips, can_supply, gives_enough }
import ./stack { Stack }

const eighth_of_a_yard = length.yard / 8

pub type Need = yards(Yards) | more_than_longest

// Returns what it would take for cloth of this width and repeat, with these flaws, to supply all of
// the piles. No length would help cloth that's too narrow, so a caller deals with that first.
pub fn need(setup: Setup, wanted: Count) -> Need {
  proved require not setup.is_too_narrow()

  strips = fewest_strips(setup.with_length(length.longest), wanted) else return :more_than_longest
  :yards(Yards { length: setup.length_used(strips).round_up(eighth_of_a_yard) })
}

// Whatever whole number of eighths she buys, she gets all her blocks exactly if it's at least what
// she was told to buy.
pub proof fn need_is_exact(setup: Setup, wanted: Count, bought: Extent) {
  spec piece = Setup { ..setup, cloth: Cloth { ..setup.cloth, length: bought } }

  require 8 * bought % length.yard == 0

  claim if Stack(piece, wanted) returns stack {
    if setup.is_too_narrow() { stack.piles() == 0 }
  }

  claim if not setup.is_too_narrow() and Stack(piece, wanted) returns stack {
    if need(setup, wanted) returns answer {
      match answer {
        :yards(told) => told.length > 0
          and 8 * told.length % length.yard == 0
          and (stack.piles() == wanted) == (bought >= told.length)
        :more_than_longest => stack.piles() < wanted
      }
    }
  }

  fewest_strips_decide(setup, wanted, bought)
}

// Returns none if no number of strips that fits gives all of the piles.
fn fewest_strips(setup: Setup, wanted: Count) -> Strips? {
  spec most = setup.most_strips()
  claim if result is some(found) { 0 < found <= most and gives_enough(setup, found, wanted) }
  claim every fewer in 0..(result else most + 1) { not gives_enough(setup, fewer, wanted) }

  // Fewer strips than this would fall short even without flaws.
  best = best_strips(setup, wanted, from: wanted.ceil_div(setup.piles_across()))
  if best.piles >= wanted { best.strips } else { none }
}
