// A plan in words: the cutting list, and the phrases that the pictures share with it.
import ./geometry { Point, Triangle }
import ./layout { cuts_per_block }
import ./length { Inches }
import ./plan { Plan, Scores }
import ./wedge { Wedge }

pub fn cutting_list(plan: Plan) -> Text {
  var text = "{totals(plan)}\n{measurements(plan)}\n"
  text.add("Corners are inches across,down from the cloth's top left. The tip comes first.\n")
  for index, block in plan.layout.blocks {
    text.add("\nBlock {index + 1}, turned {block.wedge.angle}°: {scores(plan.scores[index])}\n")
    for cut in block.cuts { text.add("  {corners(cut)}\n") }
  }

  if plan.dropped > 0 {
    text.add("\nDropped {plan.dropped.with_noun("rosette", "rosettes")} for lack of cloth.\n")
  }

  text
}

pub fn totals(plan: Plan) -> Text {
  count = plan.layout.blocks.size
  cloth = plan.layout.cloth
  "{count.with_noun("block", "blocks")} ({(count * cuts_per_block).with_commas()} cuts) from "
    + "{inches(cloth.width)} by {inches(cloth.length)} of cloth."
}

pub fn measurements(plan: Plan) -> Text {
  template = plan.template
  cut = Wedge(template, 0).cut.bounds()
  places = if template.size is :side(_) { 4 } else { 2 }
  side = length.format_number(template.side_in_inches(), places)
  "Cut triangles {length.format(cut.bottom)} in tall. "
    + "With {inches(template.seam)} seams, their sides finish at {side} in."
}

pub fn scores(scored: Scores) -> Text {
  Scores { contrast, variety, novelty } = scored
  "contrast {percent(contrast)}, variety {percent(variety)}, novelty {percent(novelty)}"
}

pub fn corners(cut: Triangle) -> Text {
  cut.corners().map(corner => place(corner).pad_start(15)).join(" ")
}

pub fn place(point: Point) -> Text { "{length.format(point.x)},{length.format(point.y)}" }

fn inches(distance: length.Length) -> Text { "{Inches { length: distance }} in" }

fn percent(score: F64) -> Text { (score * 100.0).to_fixed(0) }
