import ./layout { Block, Cloth, Layout }
import ./length { inch }
import ./repeat { Repeat }
import ./wedge { Template }

test "each block is listed with its own angle and scores, and dropped rosettes are counted" {
  template = Template { size: :side(inch), seam: inch / 4 }
  repeat = Repeat { width: 6 * inch, height: 6 * inch }
  var layout = Layout(Cloth { width: 36 * inch, length: 12 * inch, repeat })
  for (angle, y) in [(0, 3), (90, 9)] {
    tips = List.filled_by(6, column => Point { x: (3 + 6 * column) * inch, y: y * inch })
    expect layout.add(Block(Wedge(template, angle), tips))
  }

  first = Scores { contrast: 0.124, variety: 0.346, novelty: 1.0 }
  second = Scores { contrast: 0.9, variety: 0.05, novelty: 0.56 }
  list = cutting_list(Plan { layout, template, scores: [first, second], dropped: 7 })
  expect list.lines()[3..].filter(line => not line.is_empty() and not line.starts_with(" ")) == [
    "Block 1, turned 0°: contrast 12, variety 35, novelty 100",
    "Block 2, turned 90°: contrast 90, variety 5, novelty 56",
    "Dropped 7 rosettes for lack of cloth.",
  ]
}
