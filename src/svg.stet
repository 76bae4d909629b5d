// What the gallery and the cutting map are both drawn with. Cloth is drawn in inches.
import colors { Color }
import markup
import ./figure { Outline }
import ./geometry { Triangle }
import ./joining
import ./length { to_inches }
import ./print { Print, Shape }
import ./plane { Vector }

pub const margin = 48.0
pub const header_height = 150.0

pub data Page { title: Text, notes: List<Text>, width: F64, height: F64 }

// Returns a whole SVG file, in whose body `url(#print)` fills a shape with the fabric.
pub fn document(page: Page, print: Print, body: [Html]) -> Text {
  var notes = List<Html>()
  for index, note in page.notes {
    notes.push("<text x='{margin}' y='{84 + 20 * index}'>{note}</text>\n")
  }

  (width, height) = (page.width.ceil(), page.height.ceil())
  picture: Html = """
    <svg xmlns="http://www.w3.org/2000/svg" width="{width}" height="{height}"
      viewBox="0 0 {width} {height}" font-family="Georgia, serif" font-size="14" fill="#332e29">
    <title>{page.title}</title>
    <defs>{pattern(print)}</defs>
    <rect width="100%" height="100%" fill="#faf7f1"/>
    <text x="{margin}" y="56" font-size="28">{page.title}</text>
    {notes}{body}</svg>

    """
  picture.xml()
}

// An SVG pattern can't drop its columns. So its tile is slanted to fall by the drop over one
// repeat, and the shapes in it are slanted back.
fn pattern(print: Print) -> Html {
  repeat = print.repeat
  (width, height) = (to_inches(repeat.width), to_inches(repeat.height))
  slope = F64(repeat.drop) / F64(repeat.width)
  stamps = print.stamps_in_first_column(repeat.height + repeat.drop)
  var shapes = List<Html>()
  for copies in stamps.chunks_by(stamp => stamp.shape) {
    shapes.append(draw_copies(print.shapes[copies[0].shape], copies.map(stamp => stamp.offset)))
  }

  """
    <pattern id="print" patternUnits="userSpaceOnUse" width="{width}" height="{height}"
      patternTransform="matrix(1 {slope} 0 1 0 0)">
    <rect x="-1" y="-1" width="{width + 2.0}" height="{height + 2.0}" fill="{hex(print.ground)}"/>
    <g transform="matrix(1 -{slope} 0 1 0 0)" stroke-linecap="round" stroke-linejoin="round">
    {shapes}</g></pattern>
    """
}

// A browser smooths each edge, so the ground would show between two copies that meet. They're drawn
// as one path instead. Ellipses can only meet at a point.
fn draw_copies(shape: Shape, offsets: [Vector]) -> List<Html> {
  color = hex(shape.color)
  match shape.figure {
    :ellipse(center, radii, angle) =>
      offsets.map(offset => ellipse(center + offset, radii, angle, color))
    :line(path, width) => [stroked(offsets.map(offset => moved(path, offset)), width, color)]
    :polygon(corners) => {
      var paths: List<Html> = [filled(joining.join(corners, offsets), color)]

      // Loops that run opposite ways leave a hole where they overlap in one path. These fill it.
      if offsets.size > 1 and figure.may_cross_itself(corners) {
        for offset in offsets { paths.push(filled([moved(corners, offset)], color)) }
      }

      paths
    }
  }
}

fn moved(outline: Outline, offset: Vector) -> Outline { outline.map(point => point + offset) }

fn ellipse(center: Vector, radii: Vector, angle: F64, color: Str) -> Html {
  """
    <ellipse rx="{number(radii.x)}" ry="{number(radii.y)}" fill="{color}"
      transform="translate({number(center.x)} {number(center.y)}) rotate({number(angle)})"/>

    """
}

fn filled(outlines: [Outline], color: Str) -> Html {
  "<path d='{path_through(outlines)}' fill='{color}'/>\n"
}

// They're a hair wider, since Chromium leaves specks between two lines whose sides exactly meet.
fn stroked(lines: [Outline], width: F64, color: Str) -> Html {
  drawn = number(width + 0.0002)
  "<path d='{path_through(lines)}' fill='none' stroke='{color}' stroke-width='{drawn}'/>\n"
}

fn path_through(outlines: [Outline]) -> Text {
  outlines.map(outline => "M" + outline.map(pair).join(" ")).join("")
}

fn pair(point: Vector) -> Text { "{number(point.x)},{number(point.y)}" }

pub fn points(triangle: Triangle) -> Text {
  triangle.corners().map(corner => "{to_inches(corner.x)},{to_inches(corner.y)}").join(" ")
}

pub fn number(value: F64) -> Text { length.format_number(value, 4) }

pub fn hex(color: Color) -> Text { "#{(color.rgba >> 8).hex(6)}" }

// Returns a block's color in both pictures. Steps of the golden angle keep neighbors distinct.
pub fn block_color(index: Size) -> Color {
  hue = (20.0 + 137.5 * F64(index)).to_radians()
  colors.oklab(0.82, 0.13 * hue.cos(), 0.13 * hue.sin())
}

// Draws a block's number on a disk of its color.
pub fn badge(index: Size, x: F64, y: F64, radius: F64) -> Html {
  label = "{index + 1}"
  """
    <g transform="translate({number(x)} {number(y)}) scale({number(radius / 14.0)})">
    <circle r="14" fill="{hex(block_color(index))}" stroke="#332e29"/>
    <text dy="0.35em" text-anchor="middle" font-family="sans-serif" font-weight="bold"
      font-size="{min(16, 36 / label.size)}">{label}</text></g>
    """
}
