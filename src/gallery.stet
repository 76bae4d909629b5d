// Draws each block as it will look when it's sewn.
import markup
import ./layout { Block }
import ./length { to_inches }
import ./plan { Plan }
import ./print { Print }
import ./report
import ./stack { Stack }
import ./svg

const rosette_radius = 150.0
const rosette_space = 330.0
const alternative_radius = 58.0

data Grid { max_columns: Size, card_width: F64, card_height: F64 }

// A stack's cards have room for the other two corners, and for another line of text.
fn grid_for(plan: Plan) -> Grid {
  if plan.stack is none {
    return Grid { max_columns: 4, card_width: rosette_space, card_height: 340.0 }
  }

  Grid { max_columns: 3, card_width: rosette_space + 150.0, card_height: 380.0 }
}

pub fn draw(print: Print, plan: Plan) -> Text {
  count = plan.layout.blocks.size
  Grid { max_columns, card_width, card_height } = grid_for(plan)
  var cards = List<Html>()
  for index in 0..count { cards.push(card(plan, index)) }

  page = svg.Page {
    title: "Kaleidoscope blocks",
    notes: [report.totals(plan), report.measurements(plan)],
    width: 2.0 * svg.margin + card_width * F64(count.clamp(2, max_columns)),
    height: svg.header_height + card_height * F64(count.ceil_div(max_columns)),
  }

  svg.document(page, print, cards)
}

fn card(plan: Plan, index: Size) -> Html {
  Grid { max_columns, card_width, card_height } = grid_for(plan)
  block = plan.layout.blocks[index]
  choices: Html = if plan.stack is some(stack) { corner_choices(stack, index, block) } else { "" }
  x = svg.margin + card_width * F64(index % max_columns) + rosette_space / 2.0
  y = svg.header_height + card_height * F64(index / max_columns) + 120.0
  """
    <g transform="translate({x} {y})">
    {rosette(block, rosette_radius)}{choices}
    {svg.badge(index, -130.0, -115.0, 14.0)}
    <text y="160" text-anchor="middle">{report.scores(plan.scores[index])}</text></g>

    """
}

// Labels a pile's chosen corner, and draws the blocks that its other two would make.
fn corner_choices(stack: Stack, index: Size, chosen: Block) -> Html {
  others = chosen.choices().filter(block => block.wedge.angle != chosen.wedge.angle)
  var alternatives = List<Html>()
  for row, block in others {
    alternatives.push("""
      <g transform="translate(215 {140 * row - 80})">{rosette(block, alternative_radius)}
      <text y="68" text-anchor="middle">{report.tip_corner(block)}</text></g>

      """)
  }

  """
    <text y="180" text-anchor="middle" font-weight="bold">{report.pile(stack, index, chosen)}</text>
    {alternatives}
    """
}

// Each piece is drawn where it lies on the cloth, and then slid and turned into place. So the
// picture is made of the block's real cuts, and one that didn't match would show.
fn rosette(block: Block, radius: F64) -> Html {
  scale = radius / block.wedge.template.side_in_inches()
  var pieces = List<Html>()
  for index in 0..block.cuts.size {
    piece = block.piece(index)
    (x, y) = (to_inches(-piece.tip.x), to_inches(-piece.tip.y))
    pieces.push("""
      <polygon class="piece" points="{svg.points(piece)}"
        transform="rotate({60 * index - block.wedge.angle}) translate({x} {y})"/>

      """)
  }

  """
    <g transform="scale({scale})" fill="url(#print)" stroke="#332e29" stroke-opacity="0.3"
      stroke-width="{0.8 / scale}" stroke-linejoin="round">
    {pieces}</g>
    """
}
