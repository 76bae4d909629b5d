// Chooses cuts that don't overlap, from among copies of one triangle that mostly do.
//
// There can be thousands of copies, which is too many to try every set. So the search halves a
// group of them, and tries each way to share the cuts between the halves. As the groups shrink, it
// discards the copies that would leave one of them with no room.
import ./geometry { Point, Triangle, are_apart, turn }
import ./layout { is_slid_copy }

// How far a copy's tip lies across each of the triangle's three edges, as `turn` measures it.
type Offsets = [Int; 3]

data Place { tip: Point, offsets: Offsets }

// Places from which `wanted` are to be chosen.
data Group { places: List<Place>, wanted: Int }

// The lowest and the highest of a group's offsets.
data Span { low: Offsets, high: Offsets }

// Returns `count` of the tips at which the shape's copies don't overlap, from the top down, or none
// if there's no such set.
pub fn choose_apart(shape: Triangle, tips: [Point], count: Int) -> List<Point>? {
  require count > 0

  places = tips.map(tip => Place { tip, offsets: offsets_of(shape, tip) })
  chosen = try choose([Group { places, wanted: count }], depth_of(shape))
  chosen.sorted_by(tip => (tip.y, tip.x))
}

fn offsets_of(shape: Triangle, point: Point) -> Offsets {
  Triangle { tip, second, third } = shape
  [turn(tip, second, point), turn(second, third, point), turn(third, tip, point)]
}

// Returns how far a corner is from the opposite edge, which by this measure is the same for all.
fn depth_of(shape: Triangle) -> Int { turn(shape.tip, shape.second, shape.third) }

// Two copies are apart exactly when one of their offsets differs by the triangle's depth, or more.
pub proof fn offsets_decide_overlap(shape: Triangle, a: Triangle, b: Triangle) {
  spec only_b = Span { low: offsets_of(shape, b.tip), high: offsets_of(shape, b.tip) }

  require is_slid_copy(a, shape), is_slid_copy(b, shape)

  claim are_apart(a, b) == only_b.has_room_beside(offsets_of(shape, a.tip), depth_of(shape))
}

fn choose(take given: List<Group>, depth: Int) -> List<Point>? {
  var groups = given
  spans = try discard_blockers(edit groups, depth)
  widest = spans.find_max_by(span => span.width(span.widest_edge())) else panic("there's a group")
  span = spans[widest]
  edge = span.widest_edge()
  if span.width(edge) == 0 { return groups.map(group => group.places[0].tip) }

  Group { places, wanted } = groups.swap_remove(widest)
  middle = span.low[edge] + span.width(edge) / 2
  near = places.filter(place => place.offsets[edge] <= middle)
  far = places.filter(place => place.offsets[edge] > middle)
  for share in 0..=wanted {
    var split = copy groups
    if share > 0 { split.push(Group { places: copy near, wanted: share }) }
    if share < wanted {
      split.push(Group { places: copy far, wanted: wanted - share })
    }

    if choose(split, depth) is some(chosen) { return chosen }
  }

  none
}

// Discards each place that overlaps all of a group from which another cut has to come. Returns the
// spans of what's left, or none if a group has too few places.
fn discard_blockers(edit groups: List<Group>, depth: Int) -> List<Span>? {
  loop {
    if groups.any(group => group.places.size < group.wanted) { return none }

    spans = groups.map(group => span_of(group.places))
    before = groups.sum(group => group.places.size)
    for index, edit group in groups {
      for other, span in spans {
        if other == index and group.wanted == 1 { continue }
        group.places.retain(place => span.has_room_beside(place.offsets, depth))
      }
    }

    if groups.sum(group => group.places.size) == before { return spans }
  }
}

fn span_of(places: [Place]) -> Span {
  var low = places[0].offsets, high = places[0].offsets
  for place in places {
    for edge, offset in place.offsets {
      low[edge] = min(low[edge], offset)
      high[edge] = max(high[edge], offset)
    }
  }

  Span { low, high }
}

fn Span.width(self, edge: Size) -> Int { @high[edge] - @low[edge] }

fn Span.widest_edge(self) -> Size {
  [0, 1, 2].find_max_by(edge => @width(edge)) else panic("a triangle has edges")
}

// Whether any of the group's copies is apart from the one at these offsets.
fn Span.has_room_beside(self, offsets: Offsets, depth: Int) -> Bool {
  [0, 1, 2].any(edge => offsets[edge] - @low[edge] >= depth or @high[edge] - offsets[edge] >= depth)
}
