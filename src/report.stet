// A plan in words: the cutting list, and the phrases that the pictures share with it.
import ./geometry { Point, Triangle }
import ./knife_lines
import ./layout { Block, Count, cuts_per_block }
import ./length { Inches }
import ./plan { Plan, Scores }
import ./stack { Stack }
import ./wedge { Wedge }
import ./yardage

pub fn cutting_list(plan: Plan) -> Text {
  cuts = if plan.stack is some(stacked) { stacked_cuts(plan, stacked) } else { single_cuts(plan) }
  "{totals(plan)}\n{measurements(plan)}\n{cuts}"
}

fn single_cuts(plan: Plan) -> Text {
  var text = "Corners are inches across,down from the cloth's top left. The tip comes first.\n"
  for index, block in plan.layout.blocks {
    text.add("\nBlock {index + 1}, turned {block.wedge.angle}°: {scores(plan.scores[index])}\n")
    for cut in block.cuts { text.add("  {corners(cut)}\n") }
  }

  if plan.dropped > 0 {
    text.add("\nDropped {plan.dropped.with_noun("rosette", "rosettes")} for lack of cloth.\n")
  }

  text
}

fn stacked_cuts(plan: Plan, stacked: Stack) -> Text {
  layer_ends = List.filled_by(knife_lines.layers, layer => length.format(stacked.layer_end(layer)))
  strip_ends = List.filled_by(stacked.strips, strip => length.format(stacked.strip_end(strip)))
  var text = "Layers end at {layer_ends.join(", ")} in. Stack them right side up, tops together.\n"
  text.add("Strips end at {strip_ends.join(", ")} in.\n\n")
  for index, block in plan.layout.blocks {
    text.add("Block {index + 1}, {pile(stacked, index, block)}: {scores(plan.scores[index])}\n")
  }

  text
}

pub fn pile(stacked: Stack, index: Size, block: Block) -> Text {
  knife_lines.PilePlace { strip, triangle } = stacked.places[index]
  "strip {strip + 1}, triangle {triangle + 1}, {tip_corner(block)}"
}

pub fn tip_corner(block: Block) -> Text { "{block.wedge.tip_corner().name} corner" }

// Explains a plan that has fewer blocks than were wanted.
pub fn shortfall(plan: Plan, wanted: Count) -> Text {
  count = plan.layout.blocks.size
  fitted = if count == 0 { "no block fits" } else { "only {count} of {wanted} blocks fit" }
  stacked = plan.stack else {
    if count > 0 { return "{fitted} and look different" }
    return "no sampled rosette fits six times: try more --samples, more yards or a smaller size"
  }

  if stacked.setup.is_too_narrow() {
    return "the cloth is too narrow for one triangle: try a smaller --height"
  }

  flawed = in_yards(yardage.need(stacked.setup, wanted))
  sound = in_yards(yardage.need(stacked.setup.without_flaws(), wanted))
  advice = "{fitted}: it takes {flawed} to cut {wanted}"
  if sound == flawed { advice } else { "{advice} with these flaws, or {sound} without" }
}

fn in_yards(need: yardage.Need) -> Text {
  match need {
    :yards(yards) => if yards.length == length.yard { "1 yard" } else { "{yards} yards" }
    :more_than_longest => "over {length.longest / length.yard} yards"
  }
}

pub fn totals(plan: Plan) -> Text {
  count = plan.layout.blocks.size
  cloth = plan.layout.cloth
  "{count.with_noun("block", "blocks")} ({(count * cuts_per_block).with_commas()} cuts) from "
    + "{inches(cloth.width)} by {inches(cloth.length)} of cloth."
}

pub fn measurements(plan: Plan) -> Text {
  template = plan.template
  cut = Wedge(template, 0).cut.bounds()
  places = if template.size is :side(_) { 4 } else { 2 }
  side = length.format_number(template.side_in_inches(), places)
  "Cut triangles {length.format(cut.bottom)} in tall. "
    + "With {inches(template.seam)} seams, their sides finish at {side} in."
}

pub fn scores(scored: Scores) -> Text {
  Scores { contrast, variety, novelty } = scored
  "contrast {percent(contrast)}, variety {percent(variety)}, novelty {percent(novelty)}"
}

pub fn corners(cut: Triangle) -> Text {
  cut.corners().map(corner => place(corner).pad_start(15)).join(" ")
}

pub fn place(point: Point) -> Text { "{length.format(point.x)},{length.format(point.y)}" }

fn inches(distance: length.Length) -> Text { "{Inches { length: distance }} in" }

fn percent(score: F64) -> Text { (score * 100.0).to_fixed(0) }
