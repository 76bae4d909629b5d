// Why a count of piles can skip the triangles whose tips are in line with a flaw in their strip.
part of stack

spec fn KnifeLines.is_in_line(self, flaw: Flaw, place: PilePlace) -> Bool {
  flaw.across <= @tip(place, 0).x <= flaw.bounds().right
}

proof fn tips_in_line_add_nothing(
  lines: KnifeLines,
  flaws: [Flaw],
  flaw: Flaw,
  strip: Strips,
  from: Size,
  to: Size,
) {
  spec height = lines.strip_height

  require flaws.has(flaw), lines.is_in_strip(flaw, strip)
  require half_sides_in(flaw.across, height) <= from <= to
  require to <= half_sides_in(flaw.bounds().right, height)

  claim lines.usable_before(flaws, strip, to) == lines.usable_before(flaws, strip, from)

  if from < to {
    tips_in_line_add_nothing(lines, flaws, flaw, strip, from, to - 1)
    tip_follows_half_sides(flaw.across, height, to)
    tip_follows_half_sides(flaw.bounds().right, height, to)
  }
}

proof fn tip_follows_half_sides(width: Size, height: Extent, half_sides: Size) {
  spec tip = wedge.slant(half_sides * height)

  require width <= 2 * length.longest, half_sides * height <= 4 * length.longest

  claim if half_sides <= half_sides_in(width, height) { tip <= width } else { tip >= width }

  (reach, fall) = ((3 * width * width).isqrt(), half_sides * height)
  if half_sides <= half_sides_in(width, height) { prove fall <= reach } else { prove fall > reach }
}

proof fn level_cut_is_not_spared(flaws: [Flaw], cut: Triangle) {
  spec reach = cut.bounds()

  require cut.second.y == cut.third.y, cut.second.x + cut.third.x == 2 * cut.tip.x

  claim every flaw in flaws {
    area = flaw.bounds()
    if area.left <= cut.tip.x <= area.right
        and area.top < reach.bottom
        and reach.top < area.bottom {
      not flaw.spares(cut)
    }
  }
}
