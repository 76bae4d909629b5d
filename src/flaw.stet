// A rectangle of the cloth that can't be used. It may run past the cloth's right edge or end.
import ./geometry { Blend, Bounds, Triangle, have_same_outline }
import ./length { Extent, Inches, Length, inch }

pub data Flaw { across: Length, down: Length, width: Extent, length: Extent }

pub fn Flaw.bounds(self) -> Bounds {
  Bounds { left: @across, top: @down, right: @across + @width, bottom: @down + @length }
}

// A cut that only touches the flaw is spared.
pub fn Flaw.spares(self, cut: Triangle) -> Bool { cut.misses(@bounds()) }

pub fn all_spare(flaws: [Flaw], cut: Triangle) -> Bool { flaws.all(flaw => flaw.spares(cut)) }

// Not even a speck of a flaw is inside a cut that it spares.
pub proof fn spared_cut_has_none_of_it(flaw: Flaw, cut: Triangle, speck: Blend) {
  spec x = speck.place_in(cut).0
  spec y = speck.place_in(cut).1
  spec scale = speck.total()

  require flaw.spares(cut), speck.is_inside()

  claim not (scale * flaw.across <= x <= scale * (flaw.across + flaw.width)
    and scale * flaw.down <= y <= scale * (flaw.down + flaw.length))

  geometry.missed_area_shares_nothing(cut, speck, flaw.bounds())
}

// A cut stays clear of a flaw, whichever corner she puts in the middle.
pub proof fn any_corner_is_spared(flaw: Flaw, cut: Triangle, new_cut: Triangle) {
  require have_same_outline(new_cut, cut)
  claim flaw.spares(new_cut) == flaw.spares(cut)
}

pub Flaw is Shown {
  fn text(self) -> Text {
    "{inches(@across)},{inches(@down)},{inches(@width)}x{inches(@length)}"
  }
}

fn inches(distance: Length) -> Inches { Inches { length: distance } }

pub Flaw is FromText {
  misfit = "must be like 3,10,2x1-1/2, in inches from 0 to 9000, with a width and length over 0"

  fn read(text: Str) -> Flaw? {
    [across, down, size] = text.split(',').list() else return none
    (wide, long) = size.cut('x')
    Flaw {
      across: try length.parse(across, inch),
      down: try length.parse(down, inch),
      width: try Extent.of(try length.parse(wide, inch)),
      length: try Extent.of(try length.parse(try long, inch)),
    }
  }
}
