// Where six matching layers, their strips and their piles of triangles lie on the cloth.
import ./flaw { Flaw }
import ./geometry { Point, Triangle }
import ./layout { Block, Cloth, Count, cuts_per_block }
import ./length { Extent, Length, Yards }
import ./wedge { Wedge }

pub const layers = cuts_per_block

const eighth_of_a_yard = length.yard / 8

// Layers, strips, triangles and piles are counted from 0.
pub data Place { strip: Size, triangle: Size }

pub type Stack {
  pub readonly cloth: Cloth,
  pub readonly strip_height: Extent,
  pub readonly strips: Size,
  pub readonly places: List<Place>,  // Where each pile is. One with a flaw in it is left out.
}
  claim every place in @places { place.strip < @strips }
  claim @places.size <= @strips * piles_across(@cloth.width, @strip_height)
  claim @strips * @strip_height <= @cloth.length
    and length_used(@cloth, @strips * @strip_height) <= @cloth.length

// Takes the fewest strips that give the piles that are wanted, or else the most that fit.
pub fn Stack.new(cloth: Cloth, strip_height: Extent, wanted: Count) -> Stack {
  claim result.cloth == cloth and result.strip_height == strip_height and result.piles() <= wanted
  claim (result.piles() == wanted) == can_supply(cloth, strip_height, wanted)

  if piles_across(cloth.width, strip_height) == 0 {
    return Stack { cloth, strip_height, strips: 0, places: [] }
  }

  strips = fewest_strips(cloth, strip_height, wanted) else most_strips(cloth, strip_height)
  places = Grid(cloth, strip_height, strips).usable_places(cloth.flaws, wanted)
  Stack { cloth, strip_height, strips, places }
}

spec fn can_supply(cloth: Cloth, strip_height: Extent, wanted: Count) -> Bool {
  any strips in 0..=most_strips(cloth, strip_height) {
    Grid(cloth, strip_height, strips).count_usable(cloth.flaws) >= wanted
  }
}

// Another strip can lengthen the layers, and bring a flaw under other piles. So more strips may
// give fewer piles, and each number has to be tried.
fn fewest_strips(cloth: Cloth, strip_height: Extent, wanted: Count) -> Size? {
  across = piles_across(cloth.width, strip_height)
  for strips in wanted.ceil_div(across)..=most_strips(cloth, strip_height) {
    if Grid(cloth, strip_height, strips).count_usable(cloth.flaws) >= wanted { return strips }
  }

  none
}

fn most_strips(cloth: Cloth, strip_height: Extent) -> Size {
  var strips = cloth.length / strip_height
  while length_used(cloth, strips * strip_height) > cloth.length { strips -= 1 }
  strips
}

// The first triangle takes two half sides, and each of the others one more. A half side is the
// height over √3.
fn piles_across(width: Extent, strip_height: Extent) -> Size {
  half_sides = (3 * width * width).isqrt() / strip_height
  max(half_sides - 1, 0)
}

// `depth` is the height of all of a layer's strips together.
fn whole_repeats(cloth: Cloth, depth: Length) -> Int { depth.round_up(cloth.repeat.height) }

// Nothing has to line up below the last layer, so it ends with its strips.
fn length_used(cloth: Cloth, depth: Length) -> Int {
  (layers - 1) * whole_repeats(cloth, depth) + depth
}

// Where the triangles fall if the cloth is cut into this many strips, whatever its flaws.
data Grid { strips: Size, across: Size, strip_height: Extent, layer_length: Int }

fn Grid.new(cloth: Cloth, strip_height: Extent, strips: Size) -> Grid {
  across = piles_across(cloth.width, strip_height)
  Grid { strips, across, strip_height, layer_length: whole_repeats(cloth, strips * strip_height) }
}

fn Place.points_up(self) -> Bool { @triangle % 2 == 0 }

fn Grid.strip_top(self, strip: Size, layer: Size) -> Int {
  layer * @layer_length + strip * @strip_height
}

// Each tip is measured from the left edge, so that rounding doesn't add up along the strip.
fn Grid.tip(self, place: Place, layer: Size) -> Point {
  top = @strip_top(place.strip, layer)
  Point {
    x: wedge.slant((place.triangle + 1) * @strip_height),
    y: if place.points_up() { top } else { top + @strip_height },
  }
}

fn Grid.cut(self, place: Place, layer: Size) -> Triangle {
  wedge.strip_cut(@strip_height, place.points_up()).moved(@tip(place, layer))
}

fn Grid.is_usable(self, flaws: [Flaw], place: Place) -> Bool {
  for layer in 0..layers {
    if not flaw.all_spare(flaws, @cut(place, layer)) { return false }
  }

  true
}

// Whether the flaw reaches into the strip, in any layer.
fn Grid.is_in_strip(self, flaw: Flaw, strip: Size) -> Bool {
  for layer in 0..layers {
    top = @strip_top(strip, layer)
    if flaw.down < top + @strip_height and top < flaw.bounds().bottom { return true }
  }

  false
}

fn Grid.count_usable(self, flaws: [Flaw]) -> Size {
  var count = 0
  for strip in 0..@strips {
    nearby = flaws.filter(each => @is_in_strip(each, strip))
    if nearby.is_empty() {
      count += @across
      continue
    }

    for triangle in 0..@across {
      if @is_usable(nearby, Place { strip, triangle }) { count += 1 }
    }
  }

  count
}

fn Grid.usable_places(self, flaws: [Flaw], wanted: Count) -> List<Place> {
  var places = List<Place>()
  for strip in 0..@strips {
    nearby = flaws.filter(each => @is_in_strip(each, strip))
    for triangle in 0..@across {
      place = Place { strip, triangle }
      if @is_usable(nearby, place) { places.push(place) }
      if places.size == wanted { return places }
    }
  }

  places
}

pub type Need = wider_cloth | yards(Yards) | more_than_longest

// Returns what it would take for cloth of this width and repeat, with these flaws, to supply all of
// the piles.
pub fn need(cloth: Cloth, strip_height: Extent, wanted: Count) -> Need {
  if piles_across(cloth.width, strip_height) == 0 { return :wider_cloth }

  longest = Cloth { ..cloth, length: length.longest }
  strips = fewest_strips(longest, strip_height, wanted) else return :more_than_longest
  :yards(Yards { length: length_used(cloth, strips * strip_height).round_up(eighth_of_a_yard) })
}

// Whatever whole number of eighths she buys, she gets all her blocks exactly if it's at least what
// she was told to buy.
pub proof fn need_is_exact(cloth: Cloth, strip_height: Extent, wanted: Count, bought: Extent) {
  spec piles = Stack(Cloth { ..cloth, length: bought }, strip_height, wanted).piles()

  require 8 * bought % length.yard == 0

  claim match need(cloth, strip_height, wanted) {
    :yards(told) => told.length > 0
      and 8 * told.length % length.yard == 0
      and (piles == wanted) == (bought >= told.length)
    :more_than_longest => piles < wanted
    :wider_cloth => piles == 0
  }
}

pub fn Stack.layer_top(self, layer: Size) -> Int {
  layer * whole_repeats(@cloth, @strips * @strip_height)
}

pub fn Stack.layer_end(self, layer: Size) -> Int {
  if layer == layers - 1 {
    length_used(@cloth, @strips * @strip_height)
  } else {
    @layer_top(layer + 1)
  }
}

// This is measured from the top of a layer.
pub fn Stack.strip_end(self, strip: Size) -> Int { (strip + 1) * @strip_height }

pub fn Stack.piles(self) -> Size { @places.size }

// The block has a cut in each layer, at the same place in each. That cut reaches from the top of
// the pile's strip to its end, and the strip is inside the layer.
pub spec fn Stack.has_pile(self, pile: Size, block: Block) -> Bool {
  if pile >= @piles() { return false }

  strip = @places[pile].strip
  first = block.cuts[0].bounds()
  strip < @strips and every layer, cut in block.cuts {
    bounds = cut.bounds()
    bounds.left == first.left
      and bounds.bottom == @layer_top(layer) + @strip_end(strip)
      and bounds.top == bounds.bottom - @strip_height
      and @layer_top(layer) <= bounds.top
      and bounds.bottom <= @layer_end(layer) <= @cloth.length
  }
}

pub proof fn any_corner_keeps_pile(stack: Stack, pile: Size, block: Block, choice: Block) {
  require stack.has_pile(pile, block), choice.has_cuts_of(block)
  claim stack.has_pile(pile, choice)

  prove every layer, cut in choice.cuts { cut.bounds() == block.cuts[layer].bounds() }
}

// Returns a pile's six cuts, with their top or bottom corner as the tip.
pub fn Stack.cut_pile(self, pile: Size, seam: Length) -> Block {
  require pile < @piles()
  claim @has_pile(pile, result)

  (grid, place) = (Grid(@cloth, @strip_height, @strips), @places[pile])
  tips = List.filled_by(layers, layer => grid.tip(place, layer))
  Block(Wedge.from_strip(@strip_height, seam, place.points_up()), tips)
}
