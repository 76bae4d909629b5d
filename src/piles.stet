// Counts and finds a stack's usable piles, which are those that have no flaw in any layer.
part proofs/counting

import ./flaw { Flaw }
import ./geometry { Triangle }
import ./knife_lines { KnifeLines, PilePlace, Setup, Strips, half_sides_in, layers, spans_at_most }
import ./layout { Count }
import ./length { Extent }
import ./wedge

pub spec fn can_supply(setup: Setup, wanted: Count) -> Bool {
  any strips in 0..=setup.most_strips() { gives_enough(setup, strips, wanted) }
}

pub spec fn gives_enough(setup: Setup, strips: Strips, wanted: Count) -> Bool {
  piles_in(setup, strips) >= wanted
}

pub spec fn piles_in(setup: Setup, strips: Strips) -> Int {
  usable_above(KnifeLines(setup, strips), setup.cloth.flaws, strips)
}

// A number of strips, and the usable piles that it gives.
pub data Supply { strips: Strips, piles: Size }

// Of the numbers of strips that fit, starting at `from`, finds the first that gives the piles that
// are wanted, or else the first that gives the most. Another strip can lengthen the layers, and
// bring a flaw under other piles. So more strips may give fewer piles, and each has to be tried.
pub fn best_strips(setup: Setup, wanted: Count, from: Count) -> Supply {
  spec given = min(result.piles, wanted)
  claim result.strips <= setup.most_strips() and result.piles == piles_in(setup, result.strips)
  claim every fewer in from..result.strips { piles_in(setup, fewer) < given }
  claim every other in from..=setup.most_strips() { min(piles_in(setup, other), wanted) <= given }

  // No strip is cut for nothing.
  claim result.strips == 0 or result.piles > 0

  var best = Supply { strips: 0, piles: 0 }
  for strips in from..setup.most_strips() + 1 {
    invariant best.piles == piles_in(setup, best.strips) and best.piles < wanted

    // Of the numbers that have been tried, `best` is the first to give the most piles.
    invariant every fewer in from..best.strips { piles_in(setup, fewer) < best.piles }
    invariant every tried in from..strips { piles_in(setup, tried) <= best.piles }

    piles = count_usable(KnifeLines(setup, strips), setup.cloth.flaws)
    if piles >= wanted { return Supply { strips, piles } }
    if piles > best.piles { best = Supply { strips, piles } }
  }

  best
}

// Counts the usable piles in the strips above this one.
spec fn usable_above(lines: KnifeLines, flaws: [Flaw], strip: Strips) -> Int {
  claim 0 <= result <= strip * lines.across

  if strip == 0 { return 0 }
  usable_above(lines, flaws, strip - 1) + Strip(lines, flaws, strip - 1).usable_before(lines.across)
}

fn count_usable(lines: KnifeLines, flaws: [Flaw]) -> Size {
  claim result == usable_above(lines, flaws, lines.strips)

  var count = 0
  for index in 0..lines.strips {
    invariant count == usable_above(lines, flaws, index)

    strip = Strip(lines, flaws, index)
    if strip.flaws.is_empty() {
      count += lines.across
      continue
    }

    var from: Size = 0
    while strip.next_usable(from) is some(triangle) {
      invariant count == usable_above(lines, flaws, index) + strip.usable_before(from)

      count += 1
      from = triangle + 1
    }
  }

  count
}

// Returns the first of the piles that `count_usable` counts.
pub fn usable_places(lines: KnifeLines, flaws: [Flaw], wanted: Count) -> List<PilePlace> {
  claim result.size == min(wanted, usable_above(lines, flaws, lines.strips))
  claim every place in result { place.strip < lines.strips }

  var places = List<PilePlace>()
  for index in 0..lines.strips {
    invariant places.size == usable_above(lines, flaws, index) and places.size < wanted

    strip = Strip(lines, flaws, index)
    var from: Size = 0
    while strip.next_usable(from) is some(triangle) {
      invariant places.size == usable_above(lines, flaws, index) + strip.usable_before(from)

      places.push(strip.place(triangle))
      if places.size == wanted {
        // Stopping here can't miss anything, since the rest would only add to the count.
        proof later_triangles_only_add(strip, triangle + 1, lines.across)
        proof later_strips_only_add(lines, flaws, index + 1, lines.strips)
        return places
      }

      from = triangle + 1
    }
  }

  places
}

// One strip, through all six layers, with just the flaws that reach into it.
type Strip { lines: KnifeLines, index: Strips, flaws: List<Flaw> }
  claim every flaw in @flaws { is_in_strip(@lines, flaw, @index) }

fn Strip.new(lines: KnifeLines, flaws: [Flaw], index: Strips) -> Strip {
  Strip { lines, index, flaws: flaws.filter(each => is_in_strip(lines, each, index)) }
}

fn is_in_strip(lines: KnifeLines, flaw: Flaw, strip: Strips) -> Bool {
  for layer in 0..layers {
    top = lines.strip_top(strip, layer)
    if flaw.down < top + lines.strip_height and top < flaw.bounds().bottom { return true }
  }

  false
}

fn Strip.place(self, triangle: Size) -> PilePlace { PilePlace { strip: @index, triangle } }

fn Strip.is_usable(self, triangle: Size) -> Bool {
  claim result
    == every layer in 0..layers { flaw.all_spare(@flaws, @lines.cut(@place(triangle), layer)) }
  claim if @flaws.is_empty() { result }
  claim every each in @flaws {
    if is_in_strip(@lines, each, @index) and @is_in_line(each, triangle) { not result }
  }

  for layer in 0..layers {
    cut = @lines.cut(@place(triangle), layer)
    proof level_cut_is_not_spared(@flaws, cut)
    if not flaw.all_spare(@flaws, cut) { return false }
  }

  true
}

// Counts the usable piles to the left of this triangle.
spec fn Strip.usable_before(self, triangle: Size) -> Int {
  claim 0 <= result <= triangle
  claim if @flaws.is_empty() { result == triangle }

  if triangle == 0 { return 0 }
  counts = @flaws.is_empty() or @is_usable(triangle - 1)
  @usable_before(triangle - 1) + if counts { 1 } else { 0 }
}

// Returns the first usable triangle from this one on. It's inline because a search for the best
// number of strips can call it tens of millions of times.
inline fn Strip.next_usable(self, from: Size) -> Size? {
  proved require from <= @lines.across, @index < @lines.strips

  claim match result {
    some(found) => found < @lines.across and @usable_before(found + 1) == @usable_before(from) + 1
    none => @usable_before(@lines.across) == @usable_before(from)
  }

  var triangle = from
  while triangle < @lines.across {
    if @is_usable(triangle) { return triangle }
    triangle = @past_spoiled(triangle)
  }

  none
}

// Returns the next triangle that's worth trying, so that a wide flaw takes no longer than a speck.
// A cut is as tall as its strip at its tip, so a flaw spoils each one whose tip it's in line with.
fn Strip.past_spoiled(self, spoiled: Size) -> Size {
  proved require spoiled < @lines.across, @index < @lines.strips

  claim spoiled < result <= @lines.across
  claim @usable_before(result) == @usable_before(spoiled + 1)

  next = spoiled + 1
  for flaw in @flaws {
    end = min(half_sides_in(flaw.bounds().right, @lines.strip_height), @lines.across)
    if next < end and spans_at_most(flaw.across, next, @lines.strip_height) {
      proof tips_in_line_add_nothing(self, flaw, next, end)
      return end
    }
  }

  next
}
