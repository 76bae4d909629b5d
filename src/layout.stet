// The cuts that have been marked on the cloth. A Layout can't hold cuts that break the rules,
// however they were found.
import ./flaw { Flaw }
import ./geometry { Point, Triangle, are_apart, have_same_outline }
import ./length { Extent }
import ./repeat { Repeat }
import ./wedge { Wedge, leaves_allowance }

pub const cuts_per_block = 6

pub type Count = Int where it >= 1

pub data Cloth { width: Extent, length: Extent, repeat: Repeat, flaws: List<Flaw> = [] }

pub fn Cloth.holds(self, cut: Triangle) -> Bool {
  claim result == cut.corners().all(corner => 0 <= corner.x <= @width and 0 <= corner.y <= @length)

  bounds = cut.bounds()
  bounds.left >= 0 and bounds.top >= 0 and bounds.right <= @width and bounds.bottom <= @length
}

pub type Block { pub readonly wedge: Wedge, pub readonly cuts: List<Triangle> }
  claim @cuts.size == 6
  claim every cut in @cuts { is_slid_copy(cut, @wedge.cut) }

// Every corner has moved by the same amount, so the cut isn't mirrored, turned or resized.
pub spec fn is_slid_copy(cut: Triangle, original: Triangle) -> Bool {
  across = cut.tip.x - original.tip.x
  down = cut.tip.y - original.tip.y
  cut.second.x == original.second.x + across
    and cut.second.y == original.second.y + down
    and cut.third.x == original.third.x + across
    and cut.third.y == original.third.y + down
}

pub fn Block.new(wedge: Wedge, tips: [Point]) -> Block {
  require tips.size == cuts_per_block
  claim result.wedge == wedge
  claim every i, cut in result.cuts { cut.tip == tips[i] }

  var cuts = List<Triangle>()
  for tip in tips { cuts.push(wedge.cut.moved(tip)) }
  Block { wedge, cuts }
}

// Returns the part of a cut that shows once it's sewn, where it lies on the cloth.
pub fn Block.piece(self, index: Size) -> Triangle {
  require index < @cuts.size
  claim is_slid_copy(result, @wedge.finished)
  claim leaves_allowance(@cuts[index], result, @wedge.template.seam)

  @wedge.finished.moved(@cuts[index].tip)
}

pub spec fn Block.has_cuts_of(self, other: Block) -> Bool {
  @wedge.template == other.wedge.template
    and every i, cut in @cuts { have_same_outline(cut, other.cuts[i]) }
}

// Returns the three blocks that these cuts can be sewn into, in the order of their TipCorners.
pub fn Block.choices(self) -> List<Block> {
  claim every choice in result { choice.has_cuts_of(self) }

  next = @with_next_tip()
  [self, next, next.with_next_tip()].sorted_by(block => Int(block.wedge.tip_corner()))
}

fn Block.with_next_tip(self) -> Block {
  claim result.has_cuts_of(self)

  Block(@wedge.with_next_tip(), @cuts.map(cut => cut.second))
}

pub type Layout { pub readonly cloth: Cloth, pub readonly blocks: List<Block> }
  claim every block in @blocks {
    every cut in block.cuts { @cloth.holds(cut) }
  }

  // No cut has a flaw in it. A cut includes its seam allowance.
  claim every block in @blocks {
    every cut in block.cuts { flaw.all_spare(@cloth.flaws, cut) }
  }

  // A block's cuts all come from the same position in the repeat.
  claim every block in @blocks {
    every a in block.cuts {
      every b in block.cuts {
        @cloth.repeat.position(a.tip) == @cloth.repeat.position(b.tip)
      }
    }
  }

  // No two cuts overlap, whether they're for the same block or for different ones.
  claim every block in @blocks {
    every i, cut in block.cuts {
      every j in 0..i { are_apart(cut, block.cuts[j]) }
    }
  }
  claim every i, block in @blocks {
    every j in 0..i {
      every a in block.cuts {
        every b in @blocks[j].cuts { are_apart(a, b) }
      }
    }
  }

// A quilter can put another corner of a block in the middle, and its cuts will still match.
pub proof fn any_corner_matches(layout: Layout, index: Size, choice: Block, cut: Size) {
  spec cloth = layout.cloth

  require index < layout.blocks.size, choice.has_cuts_of(layout.blocks[index]), cut < 6

  claim cloth.repeat.position(choice.cuts[cut].tip) == cloth.repeat.position(choice.cuts[0].tip)
  claim cloth.holds(choice.cuts[cut])

  marked = layout.blocks[index].cuts
  repeat.matches_all_over(
    cloth.repeat,
    marked[cut].tip,
    choice.cuts[cut].tip,
    marked[0].tip,
    choice.cuts[0].tip,
  )
}

// Two cuts stay apart, whichever corner of each she chooses.
pub proof fn any_corners_are_apart(a: Triangle, new_a: Triangle, b: Triangle, new_b: Triangle) {
  require have_same_outline(new_a, a), have_same_outline(new_b, b)
  claim are_apart(new_a, new_b) == are_apart(a, b)
}

pub fn Layout.new(cloth: Cloth) -> Layout { Layout { cloth, blocks: [] } }

// The block's cuts match, and each has a piece of the remaining cloth to itself.
pub spec fn Layout.can_supply(self, block: Block) -> Bool {
  every i, cut in block.cuts {
    @cloth.holds(cut)
      and flaw.all_spare(@cloth.flaws, cut)
      and @cloth.repeat.position(cut.tip) == @cloth.repeat.position(block.cuts[0].tip)
      and (every j in 0..i { are_apart(cut, block.cuts[j]) })
      and every marked in @blocks {
        every other in marked.cuts { are_apart(cut, other) }
      }
  }
}

// Marks all of a block's cuts, or returns false and marks none if that would break a rule.
pub fn Layout.add(edit self, block: Block) -> Bool {
  claim @blocks == if result { old @blocks + [block] } else { old @blocks }
  claim @cloth == old @cloth
  claim result == (old self).can_supply(block)

  repeat = @cloth.repeat
  for i, cut in block.cuts {
    if not @cloth.holds(cut) or not @is_uncut(cut) { return false }
    if not flaw.all_spare(@cloth.flaws, cut) { return false }
    if repeat.position(cut.tip) != repeat.position(block.cuts[0].tip) { return false }
    if not block.cuts[..i].all(earlier => are_apart(cut, earlier)) { return false }
  }

  @blocks.push(block)
  true
}

fn Layout.is_uncut(self, area: Triangle) -> Bool {
  @blocks.all(block => block.cuts.all(cut => are_apart(area, cut)))
}

pub fn Layout.cuts(self) -> List<Triangle> { @blocks.flat_map(block => block.cuts) }
