// Where six matching layers, their strips and their piles of triangles lie on the cloth.
part proofs/spoiling

import ./flaw { Flaw }
import ./geometry { Point, Triangle }
import ./layout { Block, Cloth, Count, cuts_per_block }
import ./length { Extent, Length }
import ./wedge { Wedge }

pub const layers = cuts_per_block

// A number of strips. Each takes at least one unit of the cloth's length.
pub type Strips = Int where 0 <= it <= length.longest

// All that's settled about a stack before its number of strips is.
pub data Setup { cloth: Cloth, strip_height: Extent }

// Layers, strips, triangles and piles are counted from 0.
pub data PilePlace { strip: Size, triangle: Size }

pub type Stack {
  pub readonly setup: Setup,
  pub readonly strips: Strips,
  pub readonly places: List<PilePlace>,  // Where each pile is. One with a flaw in it is left out.
}
  claim every place in @places { place.strip < @strips }
  claim @places.size <= @strips * @setup.piles_across()
  claim @setup.fits(@strips)

// Takes the fewest strips that give the piles that are wanted, or else that give the most piles.
pub fn Stack.new(setup: Setup, wanted: Count) -> Stack {
  claim result.setup == setup and result.piles() <= wanted
  claim (result.piles() == wanted) == can_supply(setup, wanted)

  // No number of strips that fits would give more, and no fewer would give as many.
  claim every strips in 0..=setup.most_strips() {
    min(piles_in(setup, strips), wanted) <= result.piles()
  }

  claim every fewer in 0..result.strips { piles_in(setup, fewer) < result.piles() }

  if setup.piles_across() == 0 { return Stack { setup, strips: 0, places: [] } }

  strips = best_strips(setup, wanted, from: 1).strips
  places = KnifeLines(setup, strips).usable_places(setup.cloth.flaws, wanted)
  Stack { setup, strips, places }
}

pub proof fn asking_for_more_loses_nothing(setup: Setup, few: Count, many: Count) {
  require few <= many

  claim if Stack(setup, few) returns small {
    if Stack(setup, many) returns large { large.piles() >= small.piles() }
  }
}

pub spec fn can_supply(setup: Setup, wanted: Count) -> Bool {
  any strips in 0..=setup.most_strips() { gives_enough(setup, strips, wanted) }
}

pub spec fn gives_enough(setup: Setup, strips: Strips, wanted: Count) -> Bool {
  piles_in(setup, strips) >= wanted
}

pub spec fn piles_in(setup: Setup, strips: Strips) -> Int {
  KnifeLines(setup, strips).usable_above(setup.cloth.flaws, strips)
}

// A number of strips, and the usable piles that it gives.
pub data Supply { strips: Strips, piles: Size }

// Of the numbers of strips that fit, starting at `from`, finds the first that gives the piles that
// are wanted, or else the first that gives the most. Another strip can lengthen the layers, and
// bring a flaw under other piles. So more strips may give fewer piles, and each has to be tried.
pub fn best_strips(setup: Setup, wanted: Count, from: Count) -> Supply {
  spec given = min(result.piles, wanted)
  claim result.strips <= setup.most_strips() and result.piles == piles_in(setup, result.strips)
  claim every fewer in from..result.strips { piles_in(setup, fewer) < given }
  claim every other in from..=setup.most_strips() { min(piles_in(setup, other), wanted) <= given }

  // No strip is cut for nothing.
  claim result.strips == 0 or result.piles > 0

  var best = Supply { strips: 0, piles: 0 }
  for strips in from..setup.most_strips() + 1 {
    invariant best.strips < strips and best.strips <= setup.most_strips()
    invariant best.piles == piles_in(setup, best.strips) and best.piles < wanted
    invariant best.strips == 0 or best.piles > 0

    // Of the numbers that have been tried, `best` is the first to give the most piles.
    invariant every fewer in from..best.strips { piles_in(setup, fewer) < best.piles }
    invariant every tried in from..strips { piles_in(setup, tried) <= best.piles }

    piles = KnifeLines(setup, strips).count_usable(setup.cloth.flaws)
    if piles >= wanted { return Supply { strips, piles } }
    if piles > best.piles { best = Supply { strips, piles } }
  }

  best
}

pub fn Setup.most_strips(self) -> Strips {
  claim @fits(result)
  claim every more in result + 1..=@cloth.length { not @fits(more) }

  var strips = @cloth.length / @strip_height
  while @length_used(strips) > @cloth.length { strips -= 1 }
  strips
}

// The first triangle takes two half sides, and each of the others one more.
pub fn Setup.piles_across(self) -> Size { max(half_sides_in(@cloth.width, @strip_height) - 1, 0) }

// A half side is the height over √3.
fn half_sides_in(width: Size, strip_height: Extent) -> Size {
  (3 * width * width).isqrt() / strip_height
}

// A layer has the fewest whole repeats that hold its strips.
fn Setup.layer_length(self, strips: Strips) -> Int {
  (strips * @strip_height).round_up(@cloth.repeat.height)
}

// Nothing has to line up below the last layer, so it ends with its strips.
pub fn Setup.length_used(self, strips: Strips) -> Int {
  (layers - 1) * @layer_length(strips) + strips * @strip_height
}

pub spec fn Setup.fits(self, strips: Int) -> Bool {
  0 <= strips * @strip_height <= @cloth.length and @length_used(strips) <= @cloth.length
}

pub fn Setup.with_length(self, length: Extent) -> Setup {
  Setup { ..self, cloth: Cloth { ..@cloth, length } }
}

pub fn Setup.without_flaws(self) -> Setup { Setup { ..self, cloth: Cloth { ..@cloth, flaws: [] } } }

// Where the triangles fall if the cloth is cut into this many strips, whatever its flaws.
data KnifeLines { strips: Strips, across: Size, strip_height: Extent, layer_length: Size }

fn KnifeLines.new(setup: Setup, strips: Strips) -> KnifeLines {
  KnifeLines {
    strips,
    across: setup.piles_across(),
    strip_height: setup.strip_height,
    layer_length: setup.layer_length(strips),
  }
}

fn PilePlace.points_up(self) -> Bool { @triangle % 2 == 0 }

fn KnifeLines.strip_top(self, strip: Strips, layer: Size) -> Int {
  layer * @layer_length + strip * @strip_height
}

// Each tip is measured from the left edge, so that rounding doesn't add up along the strip.
fn KnifeLines.tip(self, place: PilePlace, layer: Size) -> Point {
  top = @strip_top(place.strip, layer)
  Point {
    x: wedge.slant((place.triangle + 1) * @strip_height),
    y: if place.points_up() { top } else { top + @strip_height },
  }
}

fn KnifeLines.cut(self, place: PilePlace, layer: Size) -> Triangle {
  wedge.strip_cut(@strip_height, place.points_up()).moved(@tip(place, layer))
}

fn KnifeLines.is_usable(self, flaws: [Flaw], place: PilePlace) -> Bool {
  claim result == every layer in 0..layers { flaw.all_spare(flaws, @cut(place, layer)) }
  claim if flaws.is_empty() { result }
  claim every each in flaws {
    if @is_in_strip(each, place.strip) and @is_in_line(each, place) { not result }
  }

  for layer in 0..layers {
    cut = @cut(place, layer)
    proof level_cut_is_not_spared(flaws, cut)
    if not flaw.all_spare(flaws, cut) { return false }
  }

  true
}

fn KnifeLines.flaws_in(self, flaws: [Flaw], strip: Strips) -> List<Flaw> {
  flaws.filter(each => @is_in_strip(each, strip))
}

// Whether the flaw reaches into the strip, in any layer.
fn KnifeLines.is_in_strip(self, flaw: Flaw, strip: Strips) -> Bool {
  for layer in 0..layers {
    if @is_in_layer(flaw, strip, layer) { return true }
  }

  false
}

fn KnifeLines.is_in_layer(self, flaw: Flaw, strip: Strips, layer: Size) -> Bool {
  top = @strip_top(strip, layer)
  flaw.down < top + @strip_height and top < flaw.bounds().bottom
}

// Counts the usable piles in the strips above this one.
spec fn KnifeLines.usable_above(self, flaws: [Flaw], strip: Strips) -> Int {
  claim 0 <= result <= strip * @across

  if strip == 0 { return 0 }
  @usable_above(flaws, strip - 1) + @usable_before(@flaws_in(flaws, strip - 1), strip - 1, @across)
}

// Counts the usable piles in a strip, to the left of this triangle.
spec fn KnifeLines.usable_before(self, flaws: [Flaw], strip: Strips, triangle: Size) -> Int {
  claim 0 <= result <= triangle
  claim if flaws.is_empty() { result == triangle }

  if triangle == 0 { return 0 }
  counts = flaws.is_empty() or @is_usable(flaws, PilePlace { strip, triangle: triangle - 1 })
  @usable_before(flaws, strip, triangle - 1) + if counts { 1 } else { 0 }
}

fn KnifeLines.count_usable(self, flaws: [Flaw]) -> Size {
  claim result == @usable_above(flaws, @strips)

  var count = 0
  for strip in 0..@strips {
    invariant count == @usable_above(flaws, strip)

    nearby = @flaws_in(flaws, strip)
    if nearby.is_empty() {
      count += @across
      continue
    }

    var triangle = @next_usable(nearby, strip, 0)
    while triangle < @across {
      invariant triangle <= @across
      invariant count == @usable_above(flaws, strip) + @usable_before(nearby, strip, triangle)
      invariant @stops_at(nearby, strip, triangle)

      count += 1
      triangle = @next_usable(nearby, strip, triangle + 1)
    }
  }

  count
}

// The triangle is one that counts, or else it's the end of the strip.
spec fn KnifeLines.stops_at(self, flaws: [Flaw], strip: Strips, triangle: Size) -> Bool {
  triangle == @across
    or @usable_before(flaws, strip, triangle + 1) == @usable_before(flaws, strip, triangle) + 1
}

// Returns the strip's first usable triangle from this one on, or `across` if there's none.
fn KnifeLines.next_usable(self, nearby: [Flaw], strip: Strips, from: Size) -> Size {
  proved require from <= @across, strip < @strips
  proved require every flaw in nearby { @is_in_strip(flaw, strip) }

  claim from <= result <= @across and @stops_at(nearby, strip, result)
  claim @usable_before(nearby, strip, result) == @usable_before(nearby, strip, from)

  var triangle = from
  while triangle < @across {
    invariant from <= triangle <= @across
    invariant @usable_before(nearby, strip, triangle) == @usable_before(nearby, strip, from)

    place = PilePlace { strip, triangle }
    if @is_usable(nearby, place) { break }
    triangle = @past_spoiled(nearby, place)
  }

  triangle
}

// Returns the next triangle that's worth trying, so that a wide flaw takes no longer than a speck.
// A cut is as tall as its strip at its tip, so a flaw spoils each one whose tip it's in line with.
fn KnifeLines.past_spoiled(self, nearby: [Flaw], spoiled: PilePlace) -> Size {
  spec strip = spoiled.strip

  proved require spoiled.triangle < @across, strip < @strips
  proved require every flaw in nearby { @is_in_strip(flaw, strip) }

  claim spoiled.triangle < result <= @across
  claim @usable_before(nearby, strip, result) == @usable_before(nearby, strip, spoiled.triangle + 1)

  next = spoiled.triangle + 1
  for flaw in nearby {
    end = min(half_sides_in(flaw.bounds().right, @strip_height), @across)
    if half_sides_in(flaw.across, @strip_height) <= next < end {
      proof tips_in_line_add_nothing(self, nearby, flaw, spoiled.strip, next, end)
      return end
    }
  }

  next
}

fn KnifeLines.usable_places(self, flaws: [Flaw], wanted: Count) -> List<PilePlace> {
  claim result.size == min(wanted, @usable_above(flaws, @strips))
  claim every place in result { place.strip < @strips }

  var places = List<PilePlace>()
  for strip in 0..@strips {
    invariant places.size == @usable_above(flaws, strip) and places.size < wanted
    invariant every place in places { place.strip < @strips }

    nearby = @flaws_in(flaws, strip)
    var triangle = @next_usable(nearby, strip, 0)
    while triangle < @across {
      invariant triangle <= @across and @stops_at(nearby, strip, triangle)
      invariant places.size == @usable_above(flaws, strip) + @usable_before(nearby, strip, triangle)
      invariant places.size < wanted
      invariant every place in places { place.strip < @strips }

      places.push(PilePlace { strip, triangle })
      if places.size == wanted {
        // Stopping here can't miss anything, since the rest would only add to the count.
        proof later_triangles_only_add(self, nearby, strip, triangle + 1, @across)
        proof later_strips_only_add(self, flaws, strip + 1, @strips)
        return places
      }

      triangle = @next_usable(nearby, strip, triangle + 1)
    }
  }

  places
}

proof fn later_triangles_only_add(
  lines: KnifeLines,
  flaws: [Flaw],
  strip: Strips,
  from: Size,
  to: Size,
) {
  require from <= to
  claim lines.usable_before(flaws, strip, from) <= lines.usable_before(flaws, strip, to)

  if from < to { later_triangles_only_add(lines, flaws, strip, from, to - 1) }
}

proof fn later_strips_only_add(lines: KnifeLines, flaws: [Flaw], from: Strips, to: Strips) {
  require from <= to
  claim lines.usable_above(flaws, from) <= lines.usable_above(flaws, to)

  if from < to { later_strips_only_add(lines, flaws, from, to - 1) }
}

pub fn Stack.layer_top(self, layer: Size) -> Int { layer * @setup.layer_length(@strips) }

pub fn Stack.layer_end(self, layer: Size) -> Int {
  if layer == layers - 1 { @setup.length_used(@strips) } else { @layer_top(layer + 1) }
}

// This is measured from the top of a layer.
pub fn Stack.strip_end(self, strip: Size) -> Int { (strip + 1) * @setup.strip_height }

pub fn Stack.piles(self) -> Size { @places.size }

// The block has a cut in each layer, at the same place in each. That cut reaches from the top of
// the pile's strip to its end, and the strip is inside the layer.
pub spec fn Stack.has_pile(self, pile: Size, block: Block) -> Bool {
  if pile >= @piles() { return false }

  strip = @places[pile].strip
  first = block.cuts[0].bounds()
  strip < @strips and every layer, cut in block.cuts {
    bounds = cut.bounds()
    bounds.left == first.left
      and bounds.bottom == @layer_top(layer) + @strip_end(strip)
      and bounds.top == bounds.bottom - @setup.strip_height
      and @layer_top(layer) <= bounds.top
      and bounds.bottom <= @layer_end(layer) <= @setup.cloth.length
  }
}

pub proof fn any_corner_keeps_pile(stack: Stack, pile: Size, block: Block, choice: Block) {
  require stack.has_pile(pile, block), choice.has_cuts_of(block)
  claim stack.has_pile(pile, choice)
}

// Returns a pile's six cuts, with their top or bottom corner as the tip.
pub fn Stack.cut_pile(self, pile: Size, seam: Length) -> Block {
  require pile < @piles()
  claim @has_pile(pile, result)

  (lines, place) = (KnifeLines(@setup, @strips), @places[pile])
  tips = List.filled_by(layers, layer => lines.tip(place, layer))
  Block(Wedge.from_strip(@setup.strip_height, seam, place.points_up()), tips)
}
