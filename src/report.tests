import colors
import random
import ./flaw { Flaw }
import ./knife_lines { Setup }
import ./layout { Block, Cloth, Layout }
import ./length { inch, longest, yard }
import ./print { Print }
import ./repeat { Repeat }
import ./stacked_plan
import ./wedge { Template }

test "each block is listed with its own angle and scores, and dropped rosettes are counted" {
  template = Template { size: :side(inch), seam: inch / 4 }
  repeat = Repeat { width: 6 * inch, height: 6 * inch }
  var layout = Layout(Cloth { width: 36 * inch, length: 12 * inch, repeat })
  for (angle, y) in [(0, 3), (90, 9)] {
    tips = List.filled_by(6, column => Point { x: (3 + 6 * column) * inch, y: y * inch })
    expect layout.add(Block(Wedge(template, angle), tips))
  }

  first = Scores { contrast: 0.124, variety: 0.346, novelty: 1.0 }
  second = Scores { contrast: 0.9, variety: 0.05, novelty: 0.56 }
  list = cutting_list(Plan { layout, template, scores: [first, second], dropped: 7 })
  expect list.lines()[3..].filter(line => not line.is_empty() and not line.starts_with(" ")) == [
    "Block 1, turned 0°: contrast 12, variety 35, novelty 100",
    "Block 2, turned 90°: contrast 90, variety 5, novelty 56",
    "Dropped 7 rosettes for lack of cloth.",
  ]
}

// Buys an eighth more each time, until a stack gives every block.
fn least_to_buy(setup: Setup, wanted: Count) -> Text {
  for eighths in 1..=8 * longest / yard {
    cloth = Cloth { ..setup.cloth, length: eighths * yard / 8 }
    if Stack(Setup { ..setup, cloth }, wanted).piles() == wanted {
      return if eighths == 8 { "1 yard" } else { "{F64(eighths) / 8.0} yards" }
    }
  }

  "over 250 yards"
}

test "she's told the least to buy, of cloth with her flaws and of cloth without" (seed: u32) {
  var rng = random.new(seed)
  flaws = List.filled_by(rng.below(4), _ => Flaw {
    across: rng.below(8 * inch),
    down: rng.below(2 * yard),
    width: rng.between(1, 20 * inch),
    length: rng.between(1, 12 * inch),
  })

  repeat = Repeat { width: inch, height: rng.between(1, 13) * inch }
  cloth = Cloth { width: rng.between(8, 20) * inch, length: rng.between(1, yard), repeat, flaws }
  setup = Setup { cloth, strip_height: rng.between(16, 40) * inch / 8 }
  wanted = rng.between(1, 12)
  if Stack(setup, wanted).piles() == wanted { return }

  flawed = least_to_buy(setup, wanted)
  sound = least_to_buy(Setup { ..setup, cloth: Cloth { ..cloth, flaws: [] } }, wanted)
  ending = if sound == flawed { "" } else { " with these flaws, or {sound} without" }
  request = stacked_plan.Request {
    strip_height: setup.strip_height,
    seam: inch / 4,
    blocks: wanted,
  }

  print = Print { repeat, ground: colors.rgb(0, 0, 0), shapes: [] }
  short = stacked_plan.make(print, cloth, request)
  expect shortfall(short, wanted).cut(':').1 == " it takes {flawed} to cut {wanted}{ending}"
}
