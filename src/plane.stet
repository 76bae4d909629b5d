// Points and upright rectangles. A print measures them in inches, and a page in pixels.
import vectors { Vec2 }

pub type Vector = Vec2<F64>

pub data Area { low: Vector, high: Vector }

// Returns the area that reaches this far each way from its middle.
pub fn around(middle: Vector, reach: Vector) -> Area {
  Area { low: middle - reach, high: middle + reach }
}

// Returns the smallest area that holds all of the points.
pub fn holding(points: [Vector]) -> Area {
  var low = points[0], high = points[0]
  for point in points {
    low = low.min(point)
    high = high.max(point)
  }

  Area { low, high }
}

pub fn Area.widened(self, reach: Vector) -> Area { Area { low: @low - reach, high: @high + reach } }

pub fn Area.covers(self, point: Vector) -> Bool {
  @low.x <= point.x <= @high.x and @low.y <= point.y <= @high.y
}

pub fn Area.meets(self, other: Area) -> Bool {
  @low.x <= other.high.x
    and other.low.x <= @high.x
    and @low.y <= other.high.y
    and other.low.y <= @high.y
}
