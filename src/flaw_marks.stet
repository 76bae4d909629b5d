// Marks the flaws on the cutting map, with hatching, a ring and the word "Flaw". All of its
// measurements are in the page's pixels.
import markup
import vectors { vec2 }
import ./flaw { Flaw }
import ./geometry { Point }
import ./layout { Cloth }
import ./map_scale { on_page, pixels }
import ./plane { Area, Vector }

const color = "#d50000"
const outline_width = 1.5

// A flaw that's too thin to show its hatching gets a ring.
const min_hatched_size = 8.0

// A ring is drawn over a wider white one, so that it shows on any print.
const ring_width = 2.0
const ring_backing_width = 4.0

// Half the size of the word with its white edge, even in a wide font.
pub const word_reach: Vector = vec2(19.0, 9.0)

// `area` is the part of the flaw that's on the cloth. Its size is kept as it was measured, since
// subtracting its corners would write a float's error into the SVG.
data Mark { flaw: Flaw, area: Area, size: Vector }

// The words stay inside `room`, and off each area that's `taken`.
pub fn draw(cloth: Cloth, room: Area, taken: [Area]) -> List<Html> {
  // The largest go first and the rings last, so that nothing hides a pinhole.
  var marks = cloth.flaws.filter_map(each => mark_of(each, cloth))
  marks.sort_by(mark => (-mark.size.x * mark.size.y, "{mark.flaw}"))

  var drawn: List<Html> = [hatching_pattern()]
  for mark in marks { drawn.push(mark.hatching()) }
  drawn + words(marks, room, taken) + marks.filter_map(mark => mark.ring())
}

fn mark_of(flaw: Flaw, cloth: Cloth) -> Mark? {
  if flaw.across >= cloth.width or flaw.down >= cloth.length { return none }

  corner = on_page(Point { x: flaw.across, y: flaw.down })
  size = vec2(
    pixels(min(flaw.width, cloth.width - flaw.across)),
    pixels(min(flaw.length, cloth.length - flaw.down)),
  )

  Mark { flaw, area: Area { low: corner, high: corner + size }, size }
}

fn hatching_pattern() -> Html {
  """
    <defs><pattern id="flaw" patternUnits="userSpaceOnUse" width="6" height="6"
      patternTransform="rotate(45)">
    <rect width="6" height="6" fill="white"/><rect width="2" height="6" fill="{color}"/>
    </pattern></defs>

    """
}

fn Mark.hatching(self) -> Html {
  (x, y) = (@area.low.x, @area.low.y)
  """
    <rect class="flaw" x="{x}" y="{y}" width="{@size.x}" height="{@size.y}" fill="url(#flaw)"
      stroke="{color}" stroke-width="{outline_width}" stroke-linejoin="round"/>

    """
}

// A crease's ring stays close, so that it doesn't hide the sewing lines of the cuts beside it.
fn Mark.ring_gap(self) -> F64? {
  if min(@size.x, @size.y) >= min_hatched_size { return none }
  if max(@size.x, @size.y) < min_hatched_size { 8.0 } else { 3.5 }
}

fn Mark.ring(self) -> Html? {
  gap = try @ring_gap()
  outline: Html = """
    <rect class="ring" x="{@area.low.x - gap}" y="{@area.low.y - gap}" width="{@size.x + 2.0 * gap}"
      height="{@size.y + 2.0 * gap}" rx="{gap}" fill="none"/>
    """
  ring: Html = """
    <g stroke="white" stroke-width="{ring_backing_width}">{outline}</g>
    <g stroke="{color}" stroke-width="{ring_width}">{outline}</g>

    """
  ring
}

// All that's drawn for the flaw but its word. Half of a stroke lies outside its path.
fn Mark.footprint(self) -> Area {
  edge = if @ring_gap() is some(gap) { gap + ring_backing_width / 2.0 } else { outline_width / 2.0 }
  @area.widened(vec2(edge, edge))
}

// Each word takes the first of its places where it hides nothing. If there's none, it's left out.
fn words(marks: [Mark], room: Area, already_taken: [Area]) -> List<Html> {
  var taken = copy already_taken, drawn = List<Html>()
  footprints = marks.map(mark => mark.footprint())
  for index, mark in marks {
    // A map can have thousands of cuts, so each place is compared with just what's near them all.
    places = mark.word_places()
    nearby = plane.holding(places).widened(word_reach)
    var obstacles = taken.filter(area => area.meets(nearby))
    for other, footprint in footprints {
      if other != index and footprint.meets(nearby) { obstacles.push(footprint) }
    }

    for place in places {
      word = plane.around(place, word_reach)
      fits = room.covers(word.low) and room.covers(word.high)
      if fits and not obstacles.any(area => area.meets(word)) {
        taken.push(word)
        drawn.push(mark.word(place))
        break
      }
    }
  }

  drawn
}

// The word goes on a flaw that has room for it, or else beside it, with a pixel to spare. It's
// centered if it can be.
fn Mark.word_places(self) -> List<Vector> {
  half = @size / 2.0
  (middle, reach) = (@area.low + half, word_reach + vec2(1.0, 1.0))
  slides = [0.0, -0.5, 0.5, -1.0, 1.0]
  var places = List<Vector>()
  if half.x >= reach.x and half.y >= reach.y {
    for down in slides {
      for across in slides { places.push(middle + vec2(across, down).times(half - reach)) }
    }
  }

  gap = @ring_gap() else 0.0
  away = half + reach + vec2(gap, gap)
  for slide in slides {
    (across, down) = (vec2(away.x, slide * half.y), vec2(slide * half.x, away.y))
    (first, second) = if @size.y > @size.x { (across, down) } else { (down, across) }
    places.extend([middle + first, middle - first, middle + second, middle - second])
  }

  places
}

fn Mark.word(self, place: Vector) -> Html {
  """
    <g transform="translate({place.x} {place.y})" font-family="sans-serif" font-size="12"
      font-weight="bold" text-anchor="middle"><title>Flaw {@flaw}</title>
    <text dy="0.35em" stroke="white" stroke-width="5" stroke-linejoin="round">Flaw</text>
    <text dy="0.35em" fill="{color}">Flaw</text></g>

    """
}
