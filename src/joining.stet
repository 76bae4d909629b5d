// Joins a polygon to its copies, by leaving out the edges where they meet.
import vectors { vec2 }
import ./figure { Outline }
import ./length { inch, to_inches }
import ./plane { Vector }

// Across and down in whole units, so that corners can be compared exactly.
type Corner = (Int, Int)

// The edges that lie along one straight line.
data Edges { starts: List<Corner> = [], ends: List<Corner> = [] }

// Returns outlines that go around each point as many times as all of the copies do.
pub fn join(polygon: Outline, offsets: [Vector]) -> List<Outline> {
  var lines = Map<(Int, Int, Int), Edges>()
  for (across, down) in offsets.map(in_units) {
    corners = polygon.map(in_units).map(((x, y)) => (x + across, y + down))
    for index, start in corners {
      end = corners[(index + 1) % corners.size]
      if start == end { continue }

      edit edges = lines.get_or_insert(line_through(min(start, end), max(start, end)), Edges {})
      edges.starts.push(start)
      edges.ends.push(end)
    }
  }

  // Pairing a line's starts and ends in order leaves out each stretch that's run both ways.
  var onward = Map<Corner, List<Corner>>()
  for _, edges in lines {
    ends = edges.ends.sorted()
    for index, start in edges.starts.sorted() {
      if start != ends[index] { onward.get_or_insert(start, []).push(ends[index]) }
    }
  }

  onward.keys().filter_map(start => take_outline(edit onward, start))
}

// A rectangle's sides can fall on half units, and a float's error mustn't round them two ways.
fn in_units(point: Vector) -> Corner { (nearest_unit(point.x), nearest_unit(point.y)) }

fn nearest_unit(inches: F64) -> Int {
  (inches * F64(inch) + 0.501).floor().to_int() else panic("a print's measurements are in range")
}

// Returns the same numbers for any two corners on a line, if they're in order.
fn line_through(first: Corner, last: Corner) -> (Int, Int, Int) {
  steps = (last.0 - first.0).gcd(last.1 - first.1)
  (across, down) = ((last.0 - first.0) / steps, (last.1 - first.1) / steps)
  (across, down, across * first.1 - down * first.0)
}

// As many edges leave a corner as reach it, so this can only run out of them back at the start.
fn take_outline(edit onward: Map<Corner, List<Corner>>, start: Corner) -> Outline? {
  var corners = List<Vector>(), corner = start
  loop {
    corner = onward.get_or_insert(corner, []).pop() else return Outline.of(corners)
    corners.push(vec2(to_inches(corner.0), to_inches(corner.1)))
  }
}
