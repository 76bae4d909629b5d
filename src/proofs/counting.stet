// Why a walk over the piles can stop early, and can skip the triangles whose tips are in line with
// a flaw in their strip.
part of piles

proof fn later_triangles_only_add(strip: Strip, from: Size, to: Size) {
  require from <= to
  claim strip.usable_before(from) <= strip.usable_before(to)

  if from < to { later_triangles_only_add(strip, from, to - 1) }
}

proof fn later_strips_only_add(lines: KnifeLines, flaws: [Flaw], from: Strips, to: Strips) {
  require from <= to
  claim usable_above(lines, flaws, from) <= usable_above(lines, flaws, to)

  if from < to { later_strips_only_add(lines, flaws, from, to - 1) }
}

spec fn Strip.is_in_line(self, flaw: Flaw, triangle: Size) -> Bool {
  flaw.across <= @lines.tip(@place(triangle), 0).x <= flaw.bounds().right
}

proof fn tips_in_line_add_nothing(strip: Strip, flaw: Flaw, from: Size, to: Size) {
  spec height = strip.lines.strip_height

  require strip.flaws.has(flaw)
  require half_sides_in(flaw.across, height) <= from <= to
  require to <= half_sides_in(flaw.bounds().right, height)

  claim strip.usable_before(to) == strip.usable_before(from)

  if from < to {
    tips_in_line_add_nothing(strip, flaw, from, to - 1)
    tip_follows_half_sides(flaw.across, height, to)
    tip_follows_half_sides(flaw.bounds().right, height, to)
  }
}

proof fn tip_follows_half_sides(width: Size, height: Extent, half_sides: Size) {
  spec tip = wedge.slant(half_sides * height)

  require width <= 2 * length.longest, half_sides * height <= 4 * length.longest

  claim if half_sides <= half_sides_in(width, height) { tip <= width } else { tip >= width }

  (reach, fall) = ((3 * width * width).isqrt(), half_sides * height)
  if half_sides <= half_sides_in(width, height) { prove fall <= reach } else { prove fall > reach }
}

proof fn level_cut_is_not_spared(flaws: [Flaw], cut: Triangle) {
  spec reach = cut.bounds()

  require cut.second.y == cut.third.y, cut.second.x + cut.third.x == 2 * cut.tip.x

  claim every flaw in flaws {
    area = flaw.bounds()
    if area.left <= cut.tip.x <= area.right
        and area.top < reach.bottom
        and reach.top < area.bottom {
      not flaw.spares(cut)
    }
  }
}
