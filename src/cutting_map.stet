// Draws the cloth with every cut marked on it, between rulers.
import markup
import vectors { vec2 }
import ./flaw { Flaw }
import ./geometry { Point, Triangle }
import ./knife_lines
import ./layout { Block, Cloth }
import ./length { inch, to_inches }
import ./plan { Plan }
import ./print { Print }
import ./report
import ./stack { Stack }
import ./svg
import ./plane { Area, Vector }

const pixels_per_inch = 24.0
const cloth_left = svg.margin + 24.0
const cloth_top = svg.header_height + 24.0

// The notes need this much, however narrow the cloth is.
const min_page_width = 760.0

const flaw_color = "#d50000"

// A flaw that's too thin to show its hatching gets a ring.
const min_hatched_pixels = 8.0

// Half the size of the word "Flaw" with its white edge, even in a wide font.
const label_reach: Vector = vec2(19.0, 9.0)

// A band's outline runs past the cloth's right edge by its overhang, to hold its label.
table Band | title: Str | color: Str | line_width: F64 | font_size: F64 | overhang: F64 {
  strip    | "Strip"    | "#332e29"  | 1.5             | 14.0           | 90.0
  layer    | "Layer"    | "#c2185b"  | 3.0             | 18.0           | 180.0
}

pub fn draw(print: Print, plan: Plan) -> Text {
  cloth = plan.layout.cloth
  var body: List<Html> = [faded_cloth(cloth), rulers(cloth)]
  for index, block in plan.layout.blocks {
    for cut_index in 0..block.cuts.size { body.push(marked_cut(index, block, cut_index)) }
  }

  var drawn_width = pixels(cloth.width)
  if plan.stack is some(stacked) {
    body.append(layers_and_strips(stacked))
    drawn_width += Band.layer.overhang
  }

  if not cloth.flaws.is_empty() { body.append(marked_flaws(plan)) }

  key =
    "Cut on the solid lines and sew on the dashed ones. Each dot goes to the middle of its block."
  page = svg.Page {
    title: "Cutting map",
    notes: [report.totals(plan), report.measurements(plan), key],
    width: max(cloth_left + drawn_width + svg.margin, min_page_width),
    height: cloth_top + pixels(cloth.length) + svg.margin,
  }

  svg.document(page, print, body)
}

fn pixels(distance: Int) -> F64 { to_inches(distance) * pixels_per_inch }

fn on_page(point: Point) -> Vector {
  vec2(cloth_left + pixels(point.x), cloth_top + pixels(point.y))
}

fn middle_on_page(triangle: Triangle) -> Vector {
  (on_page(triangle.tip) + on_page(triangle.second) + on_page(triangle.third)) / 3.0
}

// Places a drawing that's measured in inches from the cloth's corner.
fn on_cloth(drawing: Html) -> Html {
  "<g transform='translate({cloth_left} {cloth_top}) scale({pixels_per_inch})'>{drawing}</g>\n"
}

fn faded_cloth(cloth: Cloth) -> Html {
  (width, height) = (to_inches(cloth.width), to_inches(cloth.length))
  on_cloth("""
    <rect class="cloth" width="{width}" height="{height}" fill="url(#print)" opacity="0.3"/>
    <rect width="{width}" height="{height}" fill="none" stroke="#332e29" stroke-width="0.04"/>
    """)
}

fn rulers(cloth: Cloth) -> Html {
  var ticks = "", labels = List<Html>()
  for inches in 0..=max(cloth.width, cloth.length) / inch {
    is_labeled = inches % 3 == 0
    tick = if is_labeled { 9 } else { 4 }
    place = on_page(Point { x: inches * inch, y: inches * inch })
    if inches * inch <= cloth.width {
      ticks.add("M{place.x} {cloth_top}v-{tick}")
      if is_labeled { labels.push(ruler_label(inches, place.x, cloth_top - 18.0)) }
    }

    if inches * inch <= cloth.length {
      ticks.add("M{cloth_left} {place.y}h-{tick}")
      if is_labeled { labels.push(ruler_label(inches, cloth_left - 24.0, place.y)) }
    }
  }

  "<path d='{ticks}' stroke='#332e29'/>\n<g font-size='12' text-anchor='middle'>{labels}</g>\n"
}

fn ruler_label(inches: Int, x: F64, y: F64) -> Html {
  "<text x='{x}' y='{y}' dy='0.35em'>{inches}</text>\n"
}

fn layers_and_strips(stacked: Stack) -> List<Html> {
  var strips = List<Html>(), layers = List<Html>()
  for layer in 0..knife_lines.layers {
    top = stacked.layer_top(layer)
    layers.push(Band.layer.draw(layer, stacked.setup.cloth, top, stacked.layer_end(layer)))
    for strip in 0..stacked.strips {
      end = top + stacked.strip_end(strip)
      strips.push(
        Band.strip.draw(strip, stacked.setup.cloth, end - stacked.setup.strip_height, end)
      )
    }
  }

  strips + layers
}

fn Band.draw(self, index: Size, cloth: Cloth, top: Int, end: Int) -> Html {
  (y, height) = (cloth_top + pixels(top), pixels(end - top))
  width = pixels(cloth.width) + @overhang
  """
    <rect class="{@name}" x="{cloth_left}" y="{y}" width="{width}" height="{height}" fill="none"
      stroke="{@color}" stroke-width="{@line_width}"/>
    <text x="{cloth_left + width - 12.0}" y="{y + height / 2.0}" dy="0.35em" text-anchor="end"
      font-size="{min(@font_size, 0.8 * height)}" fill="{@color}">{@title} {index + 1}</text>

    """
}

// The whole cut shows the print. Its seam allowance is tinted with the block's color, and is paler
// so that the lines can be seen on dark cloth.
fn marked_cut(block_index: Size, block: Block, cut_index: Size) -> Html {
  (cut, piece) = (block.cuts[cut_index], block.piece(cut_index))
  color = svg.hex(svg.block_color(block_index))
  marks = on_cloth("""
    <g stroke="#332e29" stroke-width="0.04" stroke-linejoin="round">
    <title>Block {block_index + 1}, with its tip at {report.place(cut.tip)}</title>
    <polygon class="allowance" points="{svg.points(cut)}" fill="url(#print)" fill-opacity="0.5"
      stroke="none"/>
    <polygon class="cut" points="{svg.points(cut)}" fill="{color}" fill-opacity="0.4"/>
    <polygon class="piece" points="{svg.points(piece)}" fill="url(#print)" stroke-dasharray="0.15"/>
    <circle cx="{to_inches(piece.tip.x)}" cy="{to_inches(piece.tip.y)}"
      r="{dot_inches(block)}" fill="white"/></g>
    """)

  middle = middle_on_page(piece)
  "{marks}{svg.badge(block_index, middle.x, middle.y, badge_pixels(block))}\n"
}

// These are the radii of a cut's dot, and of the disk that has its number.
fn dot_inches(block: Block) -> F64 { min(0.14, block.wedge.template.side_in_inches() / 12.0) }

fn badge_pixels(block: Block) -> F64 { min(10.0, 5.0 * block.wedge.template.side_in_inches()) }

// The part of a flaw that's on the cloth, in the page's pixels.
data Patch { flaw: Flaw, x: F64, y: F64, width: F64, height: F64 }

fn patch_of(flaw: Flaw, cloth: Cloth) -> Patch? {
  if flaw.across >= cloth.width or flaw.down >= cloth.length { return none }

  corner = on_page(Point { x: flaw.across, y: flaw.down })
  width = pixels(min(flaw.width, cloth.width - flaw.across))
  height = pixels(min(flaw.length, cloth.length - flaw.down))
  Patch { flaw, x: corner.x, y: corner.y, width, height }
}

// The largest go first and the rings last, so that nothing hides a pinhole.
fn marked_flaws(plan: Plan) -> List<Html> {
  cloth = plan.layout.cloth
  var patches = cloth.flaws.filter_map(each => patch_of(each, cloth))
  patches.sort_by(patch => (-patch.width * patch.height, "{patch.flaw}"))
  hatching: Html = """
    <defs><pattern id="flaw" patternUnits="userSpaceOnUse" width="6" height="6"
      patternTransform="rotate(45)">
    <rect width="6" height="6" fill="white"/><rect width="2" height="6" fill="{flaw_color}"/>
    </pattern></defs>

    """
  var marks: List<Html> = [hatching]
  for patch in patches { marks.push(patch.area()) }
  marks + flaw_labels(plan, patches) + patches.filter_map(patch => patch.ring())
}

fn Patch.area(self) -> Html {
  """
    <rect class="flaw" x="{@x}" y="{@y}" width="{@width}" height="{@height}" fill="url(#flaw)"
      stroke="{flaw_color}" stroke-width="1.5" stroke-linejoin="round"/>

    """
}

// A crease's ring stays close, so that it doesn't hide the sewing lines of the cuts beside it.
fn Patch.ring_gap(self) -> F64? {
  if min(@width, @height) >= min_hatched_pixels { return none }
  if max(@width, @height) < min_hatched_pixels { 8.0 } else { 3.5 }
}

// A ring has white on both sides, so that it shows on any print.
fn Patch.ring(self) -> Html? {
  gap = try @ring_gap()
  outline: Html = """
    <rect class="ring" x="{@x - gap}" y="{@y - gap}" width="{@width + 2.0 * gap}"
      height="{@height + 2.0 * gap}" rx="{gap}" fill="none"/>
    """
  ring: Html = """
    <g stroke="white" stroke-width="4">{outline}</g>
    <g stroke="{flaw_color}" stroke-width="2">{outline}</g>

    """
  ring
}

// Each word takes the first of its places where it hides nothing. If there's none, it's left out.
fn flaw_labels(plan: Plan, patches: [Patch]) -> List<Html> {
  var taken = dots_and_numbers(plan), labels = List<Html>()
  (room, flaws) = (label_room(plan), patches.map(patch => patch.footprint()))
  for index, patch in patches {
    nearby = flaws[index].widened(label_reach * 3.0)
    var others = taken.filter(area => area.meets(nearby))
    for other, area in flaws {
      if other != index and area.meets(nearby) { others.push(area) }
    }

    for place in patch.label_places() {
      word = plane.around(place, label_reach)
      fits = room.covers(word.low) and room.covers(word.high)
      if fits and not others.any(area => area.meets(word)) {
        taken.push(word)
        labels.push(patch.label(place))
        break
      }
    }
  }

  labels
}

fn dots_and_numbers(plan: Plan) -> List<Area> {
  var areas = List<Area>()
  for block in plan.layout.blocks {
    // Their outlines add half a pixel.
    (dot, badge) = (dot_inches(block) * pixels_per_inch + 0.5, badge_pixels(block) + 0.5)
    for index in 0..block.cuts.size {
      piece = block.piece(index)
      areas.push(plane.around(on_page(piece.tip), vec2(dot, dot)))
      areas.push(plane.around(middle_on_page(piece), vec2(badge, badge)))
    }
  }

  areas
}

// The cloth, and as much around it as is clear of the rulers' numbers and the strips' titles.
fn label_room(plan: Plan) -> Area {
  end = on_page(Point { x: plan.layout.cloth.width, y: plan.layout.cloth.length })
  beside = if plan.stack is none { svg.margin } else { label_reach.x }
  Area { low: vec2(cloth_left - 9.0, cloth_top - 9.0), high: end + vec2(beside, svg.margin) }
}

// All that's drawn for the flaw, with its outline and any ring.
fn Patch.footprint(self) -> Area {
  edge = if @ring_gap() is some(gap) { gap + 2.0 } else { 0.75 }
  Area { low: vec2(@x, @y), high: vec2(@x + @width, @y + @height) }.widened(vec2(edge, edge))
}

// The word goes on a flaw that has room for it, or else beside it. It's centered if it can be.
fn Patch.label_places(self) -> List<Vector> {
  half = vec2(@width, @height) / 2.0
  (middle, reach) = (vec2(@x, @y) + half, label_reach + vec2(1.0, 1.0))
  slides = [0.0, -0.5, 0.5, -1.0, 1.0]
  var places = List<Vector>()
  if half.x >= reach.x and half.y >= reach.y {
    for down in slides {
      for across in slides { places.push(middle + vec2(across, down).times(half - reach)) }
    }
  }

  gap = @ring_gap() else 0.0
  away = half + reach + vec2(gap, gap)
  for slide in slides {
    (across, down) = (vec2(away.x, slide * half.y), vec2(slide * half.x, away.y))
    (first, second) = if @height > @width { (across, down) } else { (down, across) }
    places.extend([middle + first, middle - first, middle + second, middle - second])
  }

  places
}

fn Patch.label(self, place: Vector) -> Html {
  """
    <g transform="translate({place.x} {place.y})" font-family="sans-serif" font-size="12"
      font-weight="bold" text-anchor="middle"><title>Flaw {@flaw}</title>
    <text dy="0.35em" stroke="white" stroke-width="5" stroke-linejoin="round">Flaw</text>
    <text dy="0.35em" fill="{flaw_color}">Flaw</text></g>

    """
}
