import ./length { inch }
import ./wedge { Template }

// The cut is 2.87 inches wide, and 2.48 tall.
const small = Wedge(Template { size: :side(2 * inch), seam: inch / 4 }, 0)

fn empty_layout() -> Layout {
  repeat = Repeat { width: 6 * inch, height: 6 * inch }
  Layout(Cloth { width: 36 * inch, length: 12 * inch, repeat })
}

// Returns six tips in a row, a repeat apart. The first is given in inches.
fn row_from(x: Int, y: Int) -> List<Point> {
  List.filled_by(6, column => Point { x: (x + 6 * column) * inch, y: y * inch })
}

test "blocks that fit between each other are both marked" {
  var layout = empty_layout()
  expect layout.add(Block(small, row_from(2, 0)))
  expect layout.add(Block(small, row_from(4, 2)))
  expect layout.cuts().map(cut => cut.tip) == row_from(2, 0) + row_from(4, 2)
}

test "a block is refused if even its seam allowances overlap another's" {
  var layout = empty_layout()
  expect layout.add(Block(small, row_from(2, 0)))
  expect not layout.add(Block(small, row_from(4, 0)))
  expect layout.blocks.size == 1
}

test "a block is refused if it runs off any edge" {
  var layout = empty_layout()
  (x, y) = each((1, 0), (5, 0), (2, -1), (2, 10))
  expect not layout.add(Block(small, row_from(x, y)))
}

test "one cut that's out of position, or on top of another, refuses all six" {
  var layout = empty_layout(), tips = row_from(2, 0)
  tips[5] = each(Point { x: 32 * inch, y: 1 }, Point { x: 2 * inch, y: 0 })
  expect not layout.add(Block(small, tips))
  expect layout.blocks.is_empty()
}

test "any corner of a pile can go to the middle, without moving a cut" {
  (points_up, y, point) = each((true, 0, "top"), (false, 3, "bottom"))
  pile = Block(Wedge.from_strip(3 * inch, inch / 4, points_up), row_from(2, y))
  expect pile.choices().map(block => (block.wedge.tip_corner().name, block.cuts[0].tip)) == [
    (point, Point { x: 20_000, y: y * inch }),
    ("left", Point { x: 2_680, y: (3 - y) * inch }),
    ("right", Point { x: 37_320, y: (3 - y) * inch }),
  ]

  for block in pile.choices() {
    var layout = empty_layout()
    expect layout.add(block)
    for index, cut in block.cuts {
      expect Set.of(cut.corners()) == Set.of(pile.cuts[index].corners())
    }
  }
}

test "a pinhole in one cut's seam allowance refuses all six" {
  pinhole = Flaw { across: 32 * inch, down: inch / 8, width: 1, length: 1 }
  var layout = Layout(Cloth { ..empty_layout().cloth, flaws: [pinhole] })
  expect not layout.add(Block(small, row_from(2, 0)))
  expect layout.add(Block(small, row_from(2, 1)))
}
