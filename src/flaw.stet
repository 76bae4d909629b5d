// A rectangle of the cloth that can't be used. It may run past the cloth's right edge or end.
import ./geometry { Bounds, Triangle }
import ./length { Extent, Inches, Length, inch }

pub data Flaw { across: Length, down: Length, width: Extent, length: Extent }

pub fn Flaw.bounds(self) -> Bounds {
  Bounds { left: @across, top: @down, right: @across + @width, bottom: @down + @length }
}

// A cut that only touches the flaw is spared.
pub fn Flaw.spares(self, cut: Triangle) -> Bool { cut.misses(@bounds()) }

pub fn all_spare(flaws: [Flaw], cut: Triangle) -> Bool { flaws.all(flaw => flaw.spares(cut)) }

pub Flaw is Shown {
  fn text(self) -> Text {
    "{inches(@across)},{inches(@down)},{inches(@width)}x{inches(@length)}"
  }
}

fn inches(distance: Length) -> Inches { Inches { length: distance } }

pub Flaw is FromText {
  misfit = "must be like 3,10,2x1-1/2, in inches from 0 to 9000, with a width and length over 0"

  fn read(text: Str) -> Flaw? {
    [across, down, size] = text.split(',').list() else return none
    (wide, long) = size.cut('x')
    Flaw {
      across: try length.parse(across, inch),
      down: try length.parse(down, inch),
      width: try Extent.of(try length.parse(wide, inch)),
      length: try Extent.of(try length.parse(try long, inch)),
    }
  }
}
