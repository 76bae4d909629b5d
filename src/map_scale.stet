// Where the cloth lies on the cutting map's page, which is measured in pixels.
import vectors { vec2 }
import ./geometry { Point }
import ./length { to_inches }
import ./plane { Vector }
import ./svg

pub const pixels_per_inch = 24.0
pub const cloth_left = svg.margin + 24.0
pub const cloth_top = svg.header_height + 24.0

pub fn pixels(distance: Int) -> F64 { to_inches(distance) * pixels_per_inch }

pub fn on_page(point: Point) -> Vector {
  vec2(cloth_left + pixels(point.x), cloth_top + pixels(point.y))
}
