// Where six matching layers, their strips and their piles of triangles lie on the cloth.
import ./geometry { Point }
import ./layout { Block, Cloth, Count, cuts_per_block }
import ./length { Extent, Length, Yards }
import ./wedge { Wedge }

pub const layers = cuts_per_block

const eighth_of_a_yard = length.yard / 8

pub type Stack {
  pub readonly cloth: Cloth,
  pub readonly strip_height: Extent,
  pub readonly strips: Size,
  pub readonly piles: Size,
}
  claim @piles <= @strips * piles_across(@cloth.width, @strip_height)
  claim @strips * @strip_height <= @cloth.length
    and length_used(@cloth, @strips * @strip_height) <= @cloth.length

// Takes the fewest strips that give the piles that are wanted, or else the most that fit.
pub fn Stack.new(cloth: Cloth, strip_height: Extent, wanted: Count) -> Stack {
  claim result.cloth == cloth and result.strip_height == strip_height and result.piles <= wanted
  claim (result.piles == wanted) == can_supply(cloth, strip_height, wanted)

  across = piles_across(cloth.width, strip_height)
  if across == 0 { return Stack { cloth, strip_height, strips: 0, piles: 0 } }

  var strips = min(wanted.ceil_div(across), cloth.length / strip_height)
  while length_used(cloth, strips * strip_height) > cloth.length { strips -= 1 }
  Stack { cloth, strip_height, strips, piles: min(wanted, strips * across) }
}

spec fn can_supply(cloth: Cloth, strip_height: Extent, wanted: Count) -> Bool {
  across = piles_across(cloth.width, strip_height)
  if across == 0 { return false }

  depth = wanted.ceil_div(across) * strip_height
  depth <= cloth.length and length_used(cloth, depth) <= cloth.length
}

// The first triangle takes two half sides, and each of the others one more. A half side is the
// height over √3.
fn piles_across(width: Extent, strip_height: Extent) -> Size {
  half_sides = (3 * width * width).isqrt() / strip_height
  max(half_sides - 1, 0)
}

// `depth` is the height of all of a layer's strips together.
fn whole_repeats(cloth: Cloth, depth: Length) -> Int { depth.round_up(cloth.repeat.height) }

// Nothing has to line up below the last layer, so it ends with its strips.
fn length_used(cloth: Cloth, depth: Length) -> Int {
  (layers - 1) * whole_repeats(cloth, depth) + depth
}

pub type Need = wider_cloth | yards(Yards) | more_than_longest

// Returns what it would take for cloth of this width and repeat to supply all of the piles.
pub fn need(cloth: Cloth, strip_height: Extent, wanted: Count) -> Need {
  across = piles_across(cloth.width, strip_height)
  if across == 0 { return :wider_cloth }

  strips = wanted.ceil_div(across)
  if strips > length.longest / strip_height { return :more_than_longest }

  to_buy = length_used(cloth, strips * strip_height).round_up(eighth_of_a_yard)
  if to_buy > length.longest { :more_than_longest } else { :yards(Yards { length: to_buy }) }
}

// Whatever whole number of eighths she buys, she gets all her blocks exactly if it's at least what
// she was told to buy.
pub proof fn need_is_exact(cloth: Cloth, strip_height: Extent, wanted: Count, bought: Extent) {
  spec piles = Stack(Cloth { ..cloth, length: bought }, strip_height, wanted).piles

  require 8 * bought % length.yard == 0

  claim match need(cloth, strip_height, wanted) {
    :yards(told) => told.length > 0
      and 8 * told.length % length.yard == 0
      and (piles == wanted) == (bought >= told.length)
    :more_than_longest => piles < wanted
    :wider_cloth => piles == 0
  }
}

// Layers, strips and piles are counted from 0.
pub fn Stack.layer_top(self, layer: Size) -> Int {
  layer * whole_repeats(@cloth, @strips * @strip_height)
}

pub fn Stack.layer_end(self, layer: Size) -> Int {
  if layer == layers - 1 {
    length_used(@cloth, @strips * @strip_height)
  } else {
    @layer_top(layer + 1)
  }
}

// This is measured from the top of a layer.
pub fn Stack.strip_end(self, strip: Size) -> Int { (strip + 1) * @strip_height }

pub data Place { strip: Size, triangle: Size }

pub fn Stack.place(self, pile: Size) -> Place {
  require pile < @piles

  across = piles_across(@cloth.width, @strip_height)
  Place { strip: pile / across, triangle: pile % across }
}

// The block has a cut in each layer, at the same place in each. That cut reaches from the top of
// the pile's strip to its end, and the strip is inside the layer.
pub spec fn Stack.has_pile(self, pile: Size, block: Block) -> Bool {
  if pile >= @piles { return false }

  strip = @place(pile).strip
  first = block.cuts[0].bounds()
  strip < @strips and every layer, cut in block.cuts {
    bounds = cut.bounds()
    bounds.left == first.left
      and bounds.bottom == @layer_top(layer) + @strip_end(strip)
      and bounds.top == bounds.bottom - @strip_height
      and @layer_top(layer) <= bounds.top
      and bounds.bottom <= @layer_end(layer) <= @cloth.length
  }
}

pub proof fn any_corner_keeps_pile(stack: Stack, pile: Size, block: Block, choice: Block) {
  require stack.has_pile(pile, block), choice.has_cuts_of(block)
  claim stack.has_pile(pile, choice)

  prove every layer, cut in choice.cuts { cut.bounds() == block.cuts[layer].bounds() }
}

// Returns a pile's six cuts, with their top or bottom corner as the tip.
pub fn Stack.cut_pile(self, pile: Size, seam: Length) -> Block {
  require pile < @piles
  claim @has_pile(pile, result)

  Place { strip, triangle } = @place(pile)
  points_up = triangle % 2 == 0

  // Each tip is measured from the left edge, so that rounding doesn't add up along the strip.
  x = wedge.slant((triangle + 1) * @strip_height)
  y = if points_up { strip * @strip_height } else { @strip_end(strip) }
  tips = List.filled_by(layers, layer => Point { x, y: @layer_top(layer) + y })
  Block(Wedge.from_strip(@strip_height, seam, points_up), tips)
}
