// A fabric's print: colored shapes on a ground, repeated without end.
import colors { Color }
import vectors { vec2 }
import ./figure { Figure }
import ./length { to_inches }
import ./repeat { Repeat }
import ./plane { Area, Vector }

pub data Shape { figure: Figure, color: Color }

// One repetition of a shape. `shape` is its index in the print, and `area` is where it lands.
pub data Stamp { shape: Size, offset: Vector, area: Area }

// Later shapes cover earlier ones.
pub data Print { repeat: Repeat, ground: Color, shapes: List<Shape> }

// Returns every stamp that reaches into the top `depth` of the first column of repeats, in the
// order that they're printed. That includes those which spill over from other repeats.
pub fn Print.stamps_in_first_column(self, depth: Int) -> List<Stamp> {
  (width, height) = (to_inches(@repeat.width), to_inches(@repeat.height))
  var stamps = List<Stamp>()
  for index, shape in @shapes {
    Area { low, high } = shape.figure.area()
    for column in steps_to(-high.x, width)..steps_to(width - low.x, width) {
      drop = F64(column) * to_inches(@repeat.drop)
      last = to_inches(depth) - low.y - drop
      for row in steps_to(-high.y - drop, height)..steps_to(last, height) {
        offset = vec2(F64(column) * width, F64(row) * height + drop)
        area = Area { low: low + offset, high: high + offset }
        stamps.push(Stamp { shape: index, offset, area })
      }
    }
  }

  stamps
}

// Returns the fewest steps that go at least this far.
fn steps_to(distance: F64, step: F64) -> Int {
  (distance / step).ceil().to_int() else panic("a print's measurements are in range")
}
