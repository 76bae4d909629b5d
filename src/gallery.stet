// Draws each block as it will look when it's sewn.
import markup
import ./layout { Block }
import ./length { to_inches }
import ./plan { Plan }
import ./print { Print }
import ./report
import ./svg

const max_columns = 4
const card_width = 330.0
const card_height = 340.0
const rosette_radius = 150.0

pub fn draw(print: Print, plan: Plan) -> Text {
  count = plan.layout.blocks.size
  var cards = List<Html>()
  for index in 0..count { cards.push(card(plan, index)) }

  page = svg.Page {
    title: "Kaleidoscope blocks",
    notes: [report.totals(plan), report.measurements(plan)],
    width: 2.0 * svg.margin + card_width * F64(count.clamp(2, max_columns)),
    height: svg.header_height + card_height * F64(count.ceil_div(max_columns)),
  }

  svg.document(page, print, cards)
}

fn card(plan: Plan, index: Size) -> Html {
  x = svg.margin + card_width * (F64(index % max_columns) + 0.5)
  y = svg.header_height + card_height * F64(index / max_columns) + 120.0
  """
    <g transform="translate({x} {y})">
    {rosette(plan.layout.blocks[index])}
    {svg.badge(index, -130.0, -115.0, 14.0)}
    <text y="160" text-anchor="middle">{report.scores(plan.scores[index])}</text></g>

    """
}

// Each piece is drawn where it lies on the cloth, and then slid and turned into place. So the
// picture is made of the block's real cuts, and one that didn't match would show.
fn rosette(block: Block) -> Html {
  scale = rosette_radius / block.wedge.template.side_in_inches()
  var pieces = List<Html>()
  for index in 0..block.cuts.size {
    piece = block.piece(index)
    (x, y) = (to_inches(-piece.tip.x), to_inches(-piece.tip.y))
    pieces.push("""
      <polygon class="piece" points="{svg.points(piece)}"
        transform="rotate({60 * index - block.wedge.angle}) translate({x} {y})"/>

      """)
  }

  """
    <g transform="scale({scale})" fill="url(#print)" stroke="#332e29" stroke-opacity="0.3"
      stroke-width="{0.8 / scale}" stroke-linejoin="round">
    {pieces}</g>
    """
}
