// Where the knife goes in a stack: between six matching layers, between the strips of a layer, and
// between the triangles of a strip. Flaws never move these lines.
import ./geometry { Point, Triangle }
import ./layout { Cloth, cuts_per_block }
import ./length { Extent, Length }
import ./wedge

pub const layers = cuts_per_block

// A number of strips. Each takes at least one unit of the cloth's length.
pub type Strips = Int where 0 <= it <= length.longest

// All that's settled about a stack before its number of strips is.
pub data Setup { cloth: Cloth, strip_height: Extent }

pub fn Setup.most_strips(self) -> Strips {
  claim @fits(result)
  claim every more in result + 1..=@cloth.length { not @fits(more) }

  var strips = @cloth.length / @strip_height
  while @length_used(strips) > @cloth.length { strips -= 1 }
  strips
}

// The first triangle takes two half sides, and each of the others one more.
pub fn Setup.piles_across(self) -> Size { max(half_sides_in(@cloth.width, @strip_height) - 1, 0) }

pub fn Setup.is_too_narrow(self) -> Bool { @piles_across() == 0 }

// A half side is the height over √3.
pub fn half_sides_in(width: Size, strip_height: Extent) -> Size {
  (3 * width * width).isqrt() / strip_height
}

// Compares by squares, since a root and a division are slow, and a search asks this of every strip.
pub fn spans_at_most(width: Length, half_sides: Size, strip_height: Extent) -> Bool {
  claim result == (half_sides_in(width, strip_height) <= half_sides)

  fall = (half_sides + 1) * strip_height
  prove (3 * width * width < fall * fall) == ((3 * width * width).isqrt() < fall)
  3 * width * width < fall * fall
}

// A layer has the fewest whole repeats that hold its strips.
pub fn Setup.layer_length(self, strips: Strips) -> Int {
  (strips * @strip_height).round_up(@cloth.repeat.height)
}

// Nothing has to line up below the last layer, so it ends with its strips.
pub fn Setup.length_used(self, strips: Strips) -> Int {
  (layers - 1) * @layer_length(strips) + strips * @strip_height
}

pub spec fn Setup.fits(self, strips: Int) -> Bool {
  0 <= strips * @strip_height <= @cloth.length and @length_used(strips) <= @cloth.length
}

pub fn Setup.with_length(self, length: Extent) -> Setup {
  Setup { ..self, cloth: Cloth { ..@cloth, length } }
}

pub fn Setup.without_flaws(self) -> Setup { Setup { ..self, cloth: Cloth { ..@cloth, flaws: [] } } }

// Layers, strips, triangles and piles are counted from 0.
pub data PilePlace { strip: Size, triangle: Size }

pub fn PilePlace.points_up(self) -> Bool { @triangle % 2 == 0 }

// Where the triangles fall if the cloth is cut into this many strips, each `across` triangles long.
pub data KnifeLines { strips: Strips, across: Size, strip_height: Extent, layer_length: Size }

pub fn KnifeLines.new(setup: Setup, strips: Strips) -> KnifeLines {
  KnifeLines {
    strips,
    across: setup.piles_across(),
    strip_height: setup.strip_height,
    layer_length: setup.layer_length(strips),
  }
}

pub fn KnifeLines.strip_top(self, strip: Strips, layer: Size) -> Int {
  layer * @layer_length + strip * @strip_height
}

// Each tip is measured from the left edge, so that rounding doesn't add up along the strip.
pub fn KnifeLines.tip(self, place: PilePlace, layer: Size) -> Point {
  top = @strip_top(place.strip, layer)
  Point {
    x: wedge.slant((place.triangle + 1) * @strip_height),
    y: if place.points_up() { top } else { top + @strip_height },
  }
}

pub fn KnifeLines.cut(self, place: PilePlace, layer: Size) -> Triangle {
  wedge.strip_cut(@strip_height, place.points_up()).moved(@tip(place, layer))
}
