// Draws the cloth with every cut marked on it, between rulers.
import markup
import vectors { vec2 }
import ./flaw_marks
import ./geometry { Point, Triangle }
import ./knife_lines
import ./layout { Block, Cloth }
import ./length { inch, to_inches }
import ./map_scale { cloth_left, cloth_top, on_page, pixels, pixels_per_inch }
import ./plan { Plan }
import ./print { Print }
import ./report
import ./stack { Stack }
import ./svg
import ./plane { Area, Vector }

// The notes need this much, however narrow the cloth is.
const min_page_width = 760.0

// The lengths of a ruler's ticks, in pixels. A long one has a number beyond it.
const short_tick = 4.0
const long_tick = 9.0

// The width of a cut's lines and of its dot's outline.
const cut_line_inches = 0.04

// A band's outline runs past the cloth's right edge by its overhang, to hold its label.
table Band | title: Str | color: Str | line_width: F64 | font_size: F64 | overhang: F64 {
  strip    | "Strip"    | "#332e29"  | 1.5             | 14.0           | 90.0
  layer    | "Layer"    | "#c2185b"  | 3.0             | 18.0           | 180.0
}

pub fn draw(print: Print, plan: Plan) -> Text {
  cloth = plan.layout.cloth
  var body: List<Html> = [faded_cloth(cloth), rulers(cloth)]
  for index, block in plan.layout.blocks {
    for cut_index in 0..block.cuts.size { body.push(marked_cut(index, block, cut_index)) }
  }

  var drawn_width = pixels(cloth.width)
  if plan.stack is some(stacked) {
    body.append(layers_and_strips(stacked))
    drawn_width += Band.layer.overhang
  }

  if not cloth.flaws.is_empty() {
    body.append(flaw_marks.draw(cloth, room_for_words(plan), dots_and_numbers(plan)))
  }

  key =
    "Cut on the solid lines and sew on the dashed ones. Each dot goes to the middle of its block."
  page = svg.Page {
    title: "Cutting map",
    notes: [report.totals(plan), report.measurements(plan), key],
    width: max(cloth_left + drawn_width + svg.margin, min_page_width),
    height: cloth_top + pixels(cloth.length) + svg.margin,
  }

  svg.document(page, print, body)
}

fn middle_on_page(triangle: Triangle) -> Vector {
  (on_page(triangle.tip) + on_page(triangle.second) + on_page(triangle.third)) / 3.0
}

// Places a drawing that's measured in inches from the cloth's corner.
fn on_cloth(drawing: Html) -> Html {
  "<g transform='translate({cloth_left} {cloth_top}) scale({pixels_per_inch})'>{drawing}</g>\n"
}

fn faded_cloth(cloth: Cloth) -> Html {
  (width, height) = (to_inches(cloth.width), to_inches(cloth.length))
  on_cloth("""
    <rect class="cloth" width="{width}" height="{height}" fill="url(#print)" opacity="0.3"/>
    <rect width="{width}" height="{height}" fill="none" stroke="#332e29" stroke-width="0.04"/>
    """)
}

fn rulers(cloth: Cloth) -> Html {
  var ticks = "", labels = List<Html>()
  for inches in 0..=max(cloth.width, cloth.length) / inch {
    is_labeled = inches % 3 == 0
    tick = if is_labeled { long_tick } else { short_tick }
    place = on_page(Point { x: inches * inch, y: inches * inch })
    if inches * inch <= cloth.width {
      ticks.add("M{place.x} {cloth_top}v-{tick}")
      if is_labeled { labels.push(ruler_label(inches, place.x, cloth_top - 18.0)) }
    }

    if inches * inch <= cloth.length {
      ticks.add("M{cloth_left} {place.y}h-{tick}")
      if is_labeled { labels.push(ruler_label(inches, cloth_left - 24.0, place.y)) }
    }
  }

  "<path d='{ticks}' stroke='#332e29'/>\n<g font-size='12' text-anchor='middle'>{labels}</g>\n"
}

fn ruler_label(inches: Int, x: F64, y: F64) -> Html {
  "<text x='{x}' y='{y}' dy='0.35em'>{inches}</text>\n"
}

fn layers_and_strips(stacked: Stack) -> List<Html> {
  var strips = List<Html>(), layers = List<Html>()
  for layer in 0..knife_lines.layers {
    top = stacked.layer_top(layer)
    layers.push(Band.layer.draw(layer, stacked.setup.cloth, top, stacked.layer_end(layer)))
    for strip in 0..stacked.strips {
      end = top + stacked.strip_end(strip)
      strips.push(
        Band.strip.draw(strip, stacked.setup.cloth, end - stacked.setup.strip_height, end)
      )
    }
  }

  strips + layers
}

fn Band.draw(self, index: Size, cloth: Cloth, top: Int, end: Int) -> Html {
  (y, height) = (cloth_top + pixels(top), pixels(end - top))
  width = pixels(cloth.width) + @overhang
  """
    <rect class="{@name}" x="{cloth_left}" y="{y}" width="{width}" height="{height}" fill="none"
      stroke="{@color}" stroke-width="{@line_width}"/>
    <text x="{cloth_left + width - 12.0}" y="{y + height / 2.0}" dy="0.35em" text-anchor="end"
      font-size="{min(@font_size, 0.8 * height)}" fill="{@color}">{@title} {index + 1}</text>

    """
}

// The whole cut shows the print. Its seam allowance is tinted with the block's color, and is paler
// so that the lines can be seen on dark cloth.
fn marked_cut(block_index: Size, block: Block, cut_index: Size) -> Html {
  (cut, piece) = (block.cuts[cut_index], block.piece(cut_index))
  color = svg.hex(svg.block_color(block_index))
  marks = on_cloth("""
    <g stroke="#332e29" stroke-width="{cut_line_inches}" stroke-linejoin="round">
    <title>Block {block_index + 1}, with its tip at {report.place(cut.tip)}</title>
    <polygon class="allowance" points="{svg.points(cut)}" fill="url(#print)" fill-opacity="0.5"
      stroke="none"/>
    <polygon class="cut" points="{svg.points(cut)}" fill="{color}" fill-opacity="0.4"/>
    <polygon class="piece" points="{svg.points(piece)}" fill="url(#print)" stroke-dasharray="0.15"/>
    <circle cx="{to_inches(piece.tip.x)}" cy="{to_inches(piece.tip.y)}"
      r="{dot_inches(block)}" fill="white"/></g>
    """)

  middle = middle_on_page(piece)
  "{marks}{svg.badge(block_index, middle.x, middle.y, badge_pixels(block))}\n"
}

// These are the radii of a cut's dot, and of the disk that has its number.
fn dot_inches(block: Block) -> F64 { min(0.14, block.wedge.template.side_in_inches() / 12.0) }

fn badge_pixels(block: Block) -> F64 { min(10.0, 5.0 * block.wedge.template.side_in_inches()) }

// Returns the area on the page of each cut's dot and disk, with their outlines.
fn dots_and_numbers(plan: Plan) -> List<Area> {
  // The dot's outline is rounded up to a whole pixel, and the disk's is thinner than that.
  half_outline = (cut_line_inches * pixels_per_inch).ceil() / 2.0
  var areas = List<Area>()
  for block in plan.layout.blocks {
    dot = dot_inches(block) * pixels_per_inch + half_outline
    badge = badge_pixels(block) + half_outline
    for index in 0..block.cuts.size {
      piece = block.piece(index)
      areas.push(plane.around(on_page(piece.tip), vec2(dot, dot)))
      areas.push(plane.around(middle_on_page(piece), vec2(badge, badge)))
    }
  }

  areas
}

// The cloth, and as much around it as is clear of the rulers' numbers and the strips' titles.
fn room_for_words(plan: Plan) -> Area {
  end = on_page(Point { x: plan.layout.cloth.width, y: plan.layout.cloth.length })
  beside = if plan.stack is none { svg.margin } else { flaw_marks.word_reach.x }
  Area {
    low: vec2(cloth_left - long_tick, cloth_top - long_tick),
    high: end + vec2(beside, svg.margin),
  }
}
