// The strips that a quilter cuts from six stacked layers, and the piles of triangles that she sews.
import ./knife_lines { KnifeLines, PilePlace, Setup, Strips, layers }
import ./layout { Block, Count }
import ./length { Length }
import ./piles { best_strips, can_supply, piles_in, usable_places }
import ./wedge { Wedge }

pub type Stack {
  pub readonly setup: Setup,
  pub readonly strips: Strips,
  pub readonly places: List<PilePlace>,  // Where each pile is. One with a flaw in it is left out.
}
  claim every place in @places { place.strip < @strips }
  claim @places.size <= @strips * @setup.piles_across()
  claim @setup.fits(@strips)

// Takes the fewest strips that give the piles that are wanted, or else that give the most piles.
pub fn Stack.new(setup: Setup, wanted: Count) -> Stack {
  claim result.setup == setup and result.piles() <= wanted
  claim (result.piles() == wanted) == can_supply(setup, wanted)

  // No number of strips that fits would give more, and no fewer would give as many.
  claim every strips in 0..=setup.most_strips() {
    min(piles_in(setup, strips), wanted) <= result.piles()
  }

  claim every fewer in 0..result.strips { piles_in(setup, fewer) < result.piles() }

  if setup.is_too_narrow() { return Stack { setup, strips: 0, places: [] } }

  strips = best_strips(setup, wanted, from: 1).strips
  places = usable_places(KnifeLines(setup, strips), setup.cloth.flaws, wanted)
  Stack { setup, strips, places }
}

pub proof fn asking_for_more_loses_nothing(setup: Setup, few: Count, many: Count) {
  require few <= many

  claim if Stack(setup, few) returns small {
    if Stack(setup, many) returns large { large.piles() >= small.piles() }
  }
}

pub fn Stack.layer_top(self, layer: Size) -> Int { layer * @setup.layer_length(@strips) }

pub fn Stack.layer_end(self, layer: Size) -> Int {
  if layer == layers - 1 { @setup.length_used(@strips) } else { @layer_top(layer + 1) }
}

// This is measured from the top of a layer.
pub fn Stack.strip_end(self, strip: Size) -> Int { (strip + 1) * @setup.strip_height }

pub fn Stack.piles(self) -> Size { @places.size }

// The block has a cut in each layer, at the same place in each. That cut reaches from the top of
// the pile's strip to its end, and the strip is inside the layer.
pub spec fn Stack.has_pile(self, pile: Size, block: Block) -> Bool {
  if pile >= @piles() { return false }

  strip = @places[pile].strip
  first = block.cuts[0].bounds()
  strip < @strips and every layer, cut in block.cuts {
    bounds = cut.bounds()
    bounds.left == first.left
      and bounds.bottom == @layer_top(layer) + @strip_end(strip)
      and bounds.top == bounds.bottom - @setup.strip_height
      and @layer_top(layer) <= bounds.top
      and bounds.bottom <= @layer_end(layer) <= @setup.cloth.length
  }
}

pub proof fn any_corner_keeps_pile(stack: Stack, pile: Size, block: Block, choice: Block) {
  require stack.has_pile(pile, block), choice.has_cuts_of(block)
  claim stack.has_pile(pile, choice)
}

// Returns a pile's six cuts, with their top or bottom corner as the tip.
pub fn Stack.cut_pile(self, pile: Size, seam: Length) -> Block {
  require pile < @piles()
  claim @has_pile(pile, result)

  (lines, place) = (KnifeLines(@setup, @strips), @places[pile])
  tips = List.filled_by(layers, layer => lines.tip(place, layer))
  Block(Wedge.from_strip(@setup.strip_height, seam, place.points_up()), tips)
}
