// Judges the picture that six copies of a wedge make. The eye reads a rosette as rings around its
// middle, so it's summed up by the mix of colors in each ring. Every score is from 0 to 1.
import colors { Color }
import vectors { Vec3, vec3 }
import ./geometry { Point, Triangle }
import ./print { Print }

const ring_count = 6
const rows_per_ring = 4
const row_count = ring_count * rows_per_ring
const spots_per_row = 16
const spots_per_ring = rows_per_ring * spots_per_row
const spot_count = ring_count * spots_per_ring

// How many of the spots that were looked at have each color.
type Mix = Map<Color, Int>

pub type Rosette {
  pub readonly contrast: F64,  // How far apart its colors are, overall and from ring to ring.
  pub readonly variety: F64,   // The chance that two spots on it have different colors.
  rings: List<Mix>,
}

// `finished` is the part of the cloth that shows, without its seam allowance.
pub fn Rosette.new(print: Print, finished: Triangle) -> Rosette {
  spots = List.filled_by(spot_count, index => {
    print.color_at(spot(finished, index / spots_per_row, index % spots_per_row))
  })

  whole = mix_of(spots)
  rings = spots.chunks(spots_per_ring).map(mix_of)
  Rosette {
    contrast: (spread(whole) + step_between(rings)) / 2.0,
    variety: 1.0 - whole.values().sum(count => (F64(count) / F64(spot_count)).powi(2)),
    rings,
  }
}

// Returns the share of each ring that would have to be recolored to give it the other's mix.
pub fn Rosette.difference(self, other: Rosette) -> F64 {
  var in_common = 0
  for index, ring in @rings {
    for color, count in ring {
      if other.rings[index].get(color) is some(other_count) { in_common += min(count, other_count) }
    }
  }

  1.0 - F64(in_common) / F64(spot_count)
}

// Rows run from the tip to the base. Each has as many spots, so the middle of a block counts most.
fn spot(triangle: Triangle, row: Int, place: Int) -> Point {
  Triangle { tip, second, third } = triangle
  whole = 4 * row_count * spots_per_row
  to_second = (2 * row + 1) * (2 * place + 1)
  to_third = (2 * row + 1) * 2 * spots_per_row - to_second
  Point {
    x: tip.x + ((second.x - tip.x) * to_second + (third.x - tip.x) * to_third).floor_div(whole),
    y: tip.y + ((second.y - tip.y) * to_second + (third.y - tip.y) * to_third).floor_div(whole),
  }
}

fn mix_of(spots: [Color]) -> Mix {
  var mix = Map<Color, Int>()
  for color in spots { mix.increment(color) }
  mix
}

// Distances in Oklab follow what the eye sees. From black to white is 1.
fn oklab(color: Color) -> Vec3<F64> {
  (lightness, a, b) = color.to_oklab()
  vec3(lightness, a, b)
}

fn average(mix: Mix) -> Vec3<F64> {
  var total = vec3(0.0, 0.0, 0.0)
  for color, count in mix { total += oklab(color) * F64(count) }
  total / F64(mix.values().sum())
}

// Twice the standard deviation, so that an even mix of black and white scores 1.
fn spread(mix: Mix) -> F64 {
  middle = average(mix)
  squares = mix.map((color, count) => (oklab(color) - middle).length_squared() * F64(count))
  2.0 * (squares.sum() / F64(mix.values().sum())).sqrt()
}

fn step_between(rings: [Mix]) -> F64 {
  averages = rings.map(average)
  var total = 0.0
  for ring in 1..rings.size { total += (averages[ring] - averages[ring - 1]).length() }
  total / F64(rings.size - 1)
}
