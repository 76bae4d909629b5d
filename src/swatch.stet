// Finds a print's color at any spot, quickly. One repeat is divided into cells. Most are all one
// color, and the others keep just the stamps whose edges may cross them.
import colors { Color }
import vectors { vec2 }
import ./figure { Figure }
import ./length { to_inches }
import ./print { Print, Stamp }
import ./repeat { Repeat }
import ./plane { Area, Vector }

// More cells take longer to make, and less time to use. Their number never changes a color.
const spots_per_cell = 32
const max_cells = 250_000

// A color's index in a swatch's palette.
pub type Ink = Size

// Part of the repeat: the ink that covers all of it, and the stamps that may cover some of that.
data Patch { under: Ink, stamps: List<Size> }

// A cell of one color holds its ink. Any other holds the palette's size plus the index of its
// patch. A variant would be plainer, but twice the size, and a little slower: a run reads millions
// of cells in no order, so they need to stay in the processor's cache.
type Cell = u32

pub type Swatch {
  pub readonly repeat: Repeat,
  pub readonly palette: List<Color>,
  shapes: List<(Figure, Ink)>,
  stamps: List<Stamp>,
  size: Vector,  // The repeat's, in inches.
  drop: F64,
  repeats_per_inch: Vector,
  cells_per_inch: Vector,
  columns: Size,
  rows: Size,
  cells: List<Cell>,  // Row by row.
  patches: List<Patch> = [],
}

// `spots` is about how many will be looked at.
pub fn Swatch.new(print: Print, spots: Size) -> Swatch {
  var inks = Map.of_pairs([(print.ground, 0)]), shapes = List<(Figure, Ink)>()
  for shape in print.shapes {
    next = inks.size
    shapes.push((shape.figure, inks.get_or_insert(shape.color, next)))
  }

  repeat = print.repeat
  size = vec2(to_inches(repeat.width), to_inches(repeat.height))
  count = (spots / spots_per_cell).clamp(1, max_cells)
  columns = (count * repeat.width / repeat.height).isqrt().clamp(1, count)
  rows = count / columns
  var swatch = Swatch {
    repeat,
    palette: inks.keys(),
    shapes,
    stamps: print.stamps_in_first_column(repeat.height),
    size,
    drop: to_inches(repeat.drop),
    repeats_per_inch: vec2(1.0, 1.0).over(size),
    cells_per_inch: vec2(F64(columns), F64(rows)).over(size),
    columns,
    rows,
    cells: List.filled(columns * rows, u32(0)),
  }

  whole = Patch { under: 0, stamps: List.filled_by(swatch.stamps.size, index => index) }
  swatch.fill(Cells { left: 0, top: 0, right: columns, bottom: rows }, whole)
  swatch
}

data Cells { left: Size, top: Size, right: Size, bottom: Size }

// Halves the cells until they're all one color, or there's only one.
fn Swatch.fill(edit self, cells: Cells, around: Patch) {
  Cells { left, top, right, bottom } = cells
  patch = @part_of(around, Area { low: @corner(left, top), high: @corner(right, bottom) })
  if patch.stamps.is_empty() {
    for row in top..bottom {
      @cells[row * @columns + left..row * @columns + right].fill(u32(patch.under))
    }
  } else if right - left > bottom - top {
    @fill(Cells { ..cells, right: (left + right) / 2 }, patch)
    @fill(Cells { ..cells, left: (left + right) / 2 }, patch)
  } else if bottom - top > 1 {
    @fill(Cells { ..cells, bottom: (top + bottom) / 2 }, patch)
    @fill(Cells { ..cells, top: (top + bottom) / 2 }, patch)
  } else {
    @cells[top * @columns + left] = u32(@palette.size + @patches.size)
    @patches.push(patch)
  }
}

fn Swatch.corner(self, column: Size, row: Size) -> Vector {
  vec2(F64(column), F64(row)).over(@cells_per_inch)
}

fn Swatch.part_of(self, around: Patch, area: Area) -> Patch {
  middle = (area.low + area.high) / 2.0
  reach = (area.high - middle).length()
  var patch = Patch { under: around.under, stamps: [] }
  for index in around.stamps {
    stamp = @stamps[index]
    if not stamp.area.meets(area) { continue }

    (figure, ink) = @shapes[stamp.shape]
    if figure.clearance(middle - stamp.offset) <= reach {
      patch.stamps.push(index)
    } else if figure.covers(middle - stamp.offset) {
      patch = Patch { under: ink, stamps: [] }
    }
  }

  patch
}

// The spot is in inches from the cloth's corner.
pub inline fn Swatch.ink_at(self, spot: Vector) -> Ink {
  across = (spot.x * @repeats_per_inch.x).floor()
  y = spot.y - across * @drop
  position = vec2(spot.x - across * @size.x, y - (y * @repeats_per_inch.y).floor() * @size.y)
  column = (position.x * @cells_per_inch.x).to_int_clamped(0, @columns - 1)
  row = (position.y * @cells_per_inch.y).to_int_clamped(0, @rows - 1)
  cell = @cells[row * @columns + column]
  if cell < @palette.size { cell } else { @ink_in(@patches[cell - @palette.size], position) }
}

fn Swatch.ink_in(self, patch: Patch, position: Vector) -> Ink {
  for index in reverse patch.stamps {
    stamp = @stamps[index]
    (figure, ink) = @shapes[stamp.shape]
    if stamp.area.covers(position) and figure.covers(position - stamp.offset) { return ink }
  }

  patch.under
}
