// The blocks to cut, with their scores. Both sampled_plan and stacked_plan make one.
import ./layout { Layout }
import ./stack { Stack }
import ./wedge { Template }

// Novelty is how much a rosette differs from the most similar of the blocks before it.
pub data Scores { contrast: F64, variety: F64, novelty: F64 }

pub fn Scores.merit(self) -> F64 { @contrast * @variety * @novelty }

pub data Plan {
  layout: Layout,
  template: Template,
  scores: List<Scores>,  // There's one for each of the layout's blocks.
  dropped: Size,  // How many rosettes the remaining cloth couldn't supply when their turn came.
  stack: Stack? = none,  // If there is one, the layout's blocks are its piles, in order.
} where scores.size == layout.blocks.size
