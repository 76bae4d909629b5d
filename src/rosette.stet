// Judges the picture that six copies of a wedge make. The eye reads a rosette as rings around its
// middle, so it's summed up by the mix of colors in each ring. Every score is from 0 to 1.
import colors { Color }
import random
import vectors { Vec3, vec2, vec3 }
import ./geometry { Point, Triangle }
import ./length { to_inches }
import ./print { Print }
import ./swatch { Swatch }
import ./plane { Vector }

const ring_count = 6

// A ring is looked at in batches of spots. The more colors it has, the more it takes to measure
// their shares, so the batches double from 1 to 2 to 4. A batch has two spots in each row.
const rows_per_batch = 256
const spots_per_batch = 2 * rows_per_batch
const difficulty_per_batch = 4
const max_batches = 4

// However many batches a ring takes, its colors are counted out of the same number of parts.
const parts_per_ring = max_batches * spots_per_batch
const part_count = ring_count * parts_per_ring

// How many parts have each color.
type Mix = Map<Color, Int>

pub type Rosette {
  pub readonly contrast: F64,  // How far apart its colors are, overall and from ring to ring.
  pub readonly variety: F64,   // The chance that two spots on it have different colors.
  rings: List<Mix>,
}

// Prepares a print for judging about this many rosettes.
pub fn swatch_for(print: Print, rosettes: Size) -> Swatch {
  Swatch(print, rosettes * ring_count * spots_per_batch)
}

// `finished` is the part of the cloth that shows, without its seam allowance.
pub fn Rosette.new(swatch: Swatch, finished: Triangle) -> Rosette {
  rings = List.filled_by(ring_count, ring => ring_mix(swatch, finished, ring))
  var whole = Map<Color, Int>()
  for ring in rings {
    for color, count in ring { whole.get_or_insert(color, 0) += count }
  }

  Rosette {
    contrast: (spread(whole) + step_between(rings)) / 2.0,
    variety: 1.0 - whole.values().sum(count => (F64(count) / F64(part_count)).powi(2)),
    rings,
  }
}

// Returns the share of each ring that would have to be recolored to give it the other's mix.
pub fn Rosette.difference(self, other: Rosette) -> F64 {
  var in_common = 0
  for index, ring in @rings {
    for color, count in ring {
      if other.rings[index].get(color) is some(other_count) { in_common += min(count, other_count) }
    }
  }

  1.0 - F64(in_common) / F64(part_count)
}

// How far a spot is from the tip along each side, as a share of that side.
data Spot { first: F64, second: F64 }

// Each ring's batches. Rows run from the tip to the base, and each has as many spots, so the middle
// of a block counts most. Steps of the golden ratio spread the spots along their rows, and each is
// nudged at random, since stripes could keep step with an even pattern and slip between its spots.
const ring_batches: List<List<List<Spot>>> = List.filled_by(ring_count, ring => {
  List.filled_by(max_batches, batch => scatter(ring, ring * max_batches + batch))
})

fn scatter(ring: Size, seed: Int) -> List<Spot> {
  golden_ratio = (1.0 + F64(5).sqrt()) / 2.0
  var rng = random.new(seed), spots = List<Spot>()
  start = rng.float()
  for row in 0..rows_per_batch {
    depth = (F64(ring) + (F64(row) + rng.float()) / F64(rows_per_batch)) / F64(ring_count)
    across = (start + F64(row) * golden_ratio + rng.float() / 16.0).floor_mod(1.0) / 2.0
    spots.push(Spot { first: depth * across, second: depth * (1.0 - across) })
  }

  spots
}

fn ring_mix(swatch: Swatch, finished: Triangle, ring: Size) -> Mix {
  // Every copy of a cut is measured in the first repeat, so that they all round alike.
  tip = in_inches(swatch.repeat.position(finished.tip))
  sides = finished.moved(finished.tip.opposite())
  (right, left) = (in_inches(sides.second), in_inches(sides.third))
  var counts = List.filled(swatch.palette.size, 0), batches = 0, needed = 1
  while batches < needed {
    invariant batches <= needed and max_batches % needed == 0

    for spot in ring_batches[ring][batches] {
      // Each spot's mirror image is looked at too, so that mirror-image cuts tie.
      counts[swatch.ink_at(tip + (right * spot.first + left * spot.second))] += 1
      counts[swatch.ink_at(tip + (left * spot.first + right * spot.second))] += 1
    }

    batches += 1
    if batches == needed and difficulty(counts) >= needed * difficulty_per_batch {
      needed = min(2 * needed, max_batches)
    }
  }

  var mix = Map<Color, Int>()
  for ink, count in counts {
    if count > 0 { mix[swatch.palette[ink]] = count * parts_per_spot(batches) }
  }

  mix
}

// The division has to be exact, or a ring's colors wouldn't add up to `parts_per_ring`.
fn parts_per_spot(batches: Size) -> Int {
  proved require batches > 0 and max_batches % batches == 0

  max_batches / batches
}

fn in_inches(point: Point) -> Vector { vec2(to_inches(point.x), to_inches(point.y)) }

// How hard these counts' shares are to measure, on a scale where n evenly mixed colors score about
// n. A count's error grows as its square root, so a rare color adds little.
fn difficulty(counts: [Int]) -> Int { counts.sum(count => count.isqrt()).pow(2) / counts.sum() }

// Distances in Oklab follow what the eye sees. From black to white is 1.
fn oklab(color: Color) -> Vec3<F64> {
  (lightness, a, b) = color.to_oklab()
  vec3(lightness, a, b)
}

fn average(mix: Mix) -> Vec3<F64> {
  var total = vec3(0.0, 0.0, 0.0)
  for color, count in mix { total += oklab(color) * F64(count) }
  total / F64(mix.values().sum())
}

// Twice the standard deviation, so that an even mix of black and white scores 1.
fn spread(mix: Mix) -> F64 {
  middle = average(mix)
  squares = mix.map((color, count) => (oklab(color) - middle).length_squared() * F64(count))
  2.0 * (squares.sum() / F64(mix.values().sum())).sqrt()
}

fn step_between(rings: [Mix]) -> F64 {
  averages = rings.map(average)
  var total = 0.0
  for ring in 1..rings.size { total += (averages[ring] - averages[ring - 1]).length() }
  total / F64(rings.size - 1)
}
